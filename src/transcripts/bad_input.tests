// What the commands say when they refuse a file or an argument.
import server/scenarios { CommandResult, run_command }
import ../testing/tool { refused, strip, with_tool }

test "bad input ends with 2 and a message" with scenarios {
  with_tool(() => {
    expect run_command("options x A") == refused("\"x\": no such file or folder")
    expect run_command("options - A", input: [255]) == refused("the file isn't UTF-8")
    expect run_command("options - A", input: "floor") == refused("line 1: this floor has no `end`")
    expect run_command("options strip Zed") == refused("there's no booth named Zed")
    expect run_command("options strip Acme")
      == refused("line 6: Acme is already confirmed at B2:C3")
    expect run_command("options strip Acme --top 0").exit_code == 2
  })
}

test "a confirmed booth that breaks a rule is reported, and never moved" with scenarios {
  (details, reason) = each(
    ("open 1; at D2:F3", "that isn't 2x2"),
    ("open 1; at D1:E2", "that's on an aisle or a column, or outside the hall"),
    ("open 2+; at D2:E3", "that has 1 open side, but it asks for at least 2 open sides"),
    ("open 1; at D2:E3; in food\nzone Food; A1:D3", "that isn't wholly in Food"),
    ("open 1; at D2:E3\nzone Food; E3:H3; reserved", "that uses floor reserved for Food"),
    ("open 1; at C2:D3", "that overlaps Acme"),
    ("open 1; at E2:F3; 2 from Acme", "that's less than 2 from Acme"),
  )
  with_tool(() => {
    expect run_command("options - B", input: "{strip}booth B; 2x2; {details}")
      == refused("line 7: B can't stand where it's confirmed: {reason}")
  })
}

test "a confirmed booth on floor reserved for others is refused" with scenarios {
  hall = """
    smallest 2x2
    floor
    ========
    ........
    ........
    end
    zone Food; A2:D3; reserved
    booth Bakery; 2x2; open 1; in Food; at A2:B3
    booth Acme; 2x2; open 1; at D2:E3
    """
  with_tool(() => {
    expect run_command("plan -", input: hall)
      == refused("line 9: Acme can't stand where it's confirmed: that uses floor reserved for Food")
  })
}

test "of two zones that reserve the same floor, the later is refused" with scenarios {
  hall = """
    smallest 2x2
    floor
    ========
    ........
    ........
    end
    zone Food; A1:C3; reserved
    zone Craft; A1:H1; D2:E3; reserved
    zone Toys; E3:H3; reserved
    booth Acme; 2x2; open 1
    """
  with_tool(() => {
    expect run_command("confirm -", input: hall)
      == refused("line 9: E3 is already reserved for Craft")
  })
}

test "an unknown zone is refused" with scenarios {
  hall = """
    smallest 2x2
    floor
    ========
    ........
    ........
    end
    zone Food; A2:D3
    booth Bakery; 2x2; open 1; in Fod
    """
  with_tool(() => {
    expect run_command("plan -", input: hall) == refused("line 8: there's no zone named Fod")
  })
}

test "`sponsor` twice on a line is refused" with scenarios {
  hall = """
    floor
    ====
    ....
    ....
    end
    booth Acme; 2x2; open 1; sponsor; sponsor
    """
  with_tool(() => {
    expect run_command("plan -", input: hall) == refused("line 6: `sponsor` is given twice")
  })
}

test "of two confirmed rivals that are too near, the later is refused" with scenarios {
  hall = """
    floor
    ========
    ........
    ........
    end
    booth Acme; 2x2; open 1; 3 from Globex; at A2:B3
    booth Globex; 2x2; open 1; at E2:F3
    """
  with_tool(() => {
    expect run_command("confirm -", input: hall)
      == refused("line 7: Globex can't stand where it's confirmed: that's less than 3 from Acme")
  })
}
