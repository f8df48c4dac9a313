// What `plan` prints for a plain hall.
import server/scenarios { CommandResult, run_command }
import ../testing/tool { strip, with_tool }

test "plan draws the booths, lists their frontage and explains the rest" with scenarios {
  with_tool(() => {
    hall = strip + "booth Hooli; 2x2; open 4\nbooth Globex; 2x4; open 1; 1 from Acme"
    expect run_command("plan -", input: hall) == CommandResult {
      exit_code: 1,
      stdout: """
           A B C D E F G H
        1  = = = = = = = =
        2  = 1 1 x 3 3 3 3
        3  = 1 1 x 3 3 3 3

        Each booth's squares show its number.  = aisle  # column  . usable  x scrap

        No.  Exhibitor  Size  Place  Status     Frontage
          1  Acme       2x2   B2:C3  confirmed  4 (north 2, west 2)
          3  Globex     4x2   E2:H3  new        4 (north 4)

        Not placed:
          2. Hooli (2x2, 4 open sides)
            In this hall, a 2x2 booth can only have 1 or 2 open sides.

        Placed 2 of 3 booths.
        Of 14 squares of floor: 12 booked, 0 usable, 2 scrap (no use to a booth of 2x2 or more).

        """,
    }

    complete = run_command("plan strip")
    expect complete.exit_code == 0 and complete.stdout.contains("\n2  = 1 1 . . . . .\n")
    expect not complete.stdout.contains("Not placed")
  })
}

test "an island's frontage has all four sides" with scenarios {
  hall = "floor\n=====\n=...=\n=...=\n=====\nend\nbooth A; 2x3; open 4"
  with_tool(() => {
    expect run_command("plan -", input: hall).stdout
      .contains("3x2   B2:D3  new     10 (north 3, east 2, south 3, west 2)\n")
  })
}

test "a hall with no booths still has a drawing and totals" with scenarios {
  hall = """
    floor
    ====#
    ..#..
    ..#..
    end
    """
  with_tool(() => {
    expect run_command("plan -", input: hall) == CommandResult {
      stdout: """
           A B C D E
        1  = = = = #
        2  . . # x x
        3  . . # x x

        Each booth's squares show its number.  = aisle  # column  . usable  x scrap

        Placed 0 of 0 booths.
        Of 8 squares of floor: 0 booked, 4 usable, 4 scrap (no use to a booth of 2x2 or more).

        """,
    }
  })
}
