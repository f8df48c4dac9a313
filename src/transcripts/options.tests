// What `options` prints for a plain hall.
import server/scenarios { CommandResult, run_command }
import ../testing/tool { strip, with_tool }

test "options ranks the places that the confirmed booths leave" with scenarios {
  with_tool(() => {
    hall = strip + "booth Globex; 2x2; open 1; 1 from Acme"
    expect run_command("options - globex", input: hall) == CommandResult {
      stdout: """
        Globex (2x2, 1 open side) has 3 valid places:

        Rank  Place  Usable left  New scrap  Frontage
           1  G2:H3            6          0  2 (north 2)
           2  E2:F3            4          2  2 (north 2)
           3  F2:G3            4          2  2 (north 2)

        """,
    }

    expect run_command("options - Globex --top 1", input: hall).stdout.lines() == [
      "Globex (2x2, 1 open side) has 3 valid places, of which the best 1:",
      "",
      "Rank  Place  Usable left  New scrap  Frontage",
      "   1  G2:H3            6          0  2 (north 2)",
    ]
    expect run_command("options - B", input: strip + "booth B; 9x9; open 1") == CommandResult {
      exit_code: 1,
      stdout: "B has no valid place. The hall has no clear 9x9 area with a whole side on an aisle.\n",
    }
  })
}

test "options finds a name in any case, and lists tied places in their order" with scenarios {
  hall = """
    floor
    ========
    =.......
    =.......
    end
    booth Acme; 2x2; open 1+
    """
  with_tool(() => {
    expect run_command("options - ACME --top 3", input: hall) == CommandResult {
      stdout: """
        Acme (2x2, at least 1 open side) has 6 valid places, of which the best 3:

        Rank  Place  Usable left  New scrap  Frontage
           1  G2:H3           10          0  2 (north 2)
           2  D2:E3           10          0  2 (north 2)
           3  E2:F3           10          0  2 (north 2)

        """,
    }
  })
}
