// What the commands print with and without a `smallest` line.
import server/scenarios { CommandResult, run_command }
import ../testing/tool { with_tool }

test "with no `smallest`, booths that fill an island all get a place" with scenarios {
  hall = """
    floor
    ===========
    =.........=
    =.........=
    =.........=
    ===========
    end
    booth Acme; 3x3; open 1+
    booth Globex; 3x3; open 1+
    booth Initech; 3x3; open 1+
    """
  with_tool(() => {
    expect run_command("plan -", input: hall) == CommandResult {
      stdout: """
           A B C D E F G H I J K
        1  = = = = = = = = = = =
        2  = 2 2 2 1 1 1 3 3 3 =
        3  = 2 2 2 1 1 1 3 3 3 =
        4  = 2 2 2 1 1 1 3 3 3 =
        5  = = = = = = = = = = =

        Each booth's squares show its number.  = aisle  # column  . usable  x scrap

        No.  Exhibitor  Size  Place  Status  Frontage
          1  Acme       3x3   E2:G4  new     6 (north 3, south 3)
          2  Globex     3x3   B2:D4  new     9 (north 3, south 3, west 3)
          3  Initech    3x3   H2:J4  new     9 (north 3, east 3, south 3)

        Placed 3 of 3 booths.
        Of 27 squares of floor: 27 booked, 0 usable, 0 scrap (no use to a booth of 3x3 or more).

        """,
    }
  })
}

test "a `smallest` line wins over the booths' sizes" with scenarios {
  hall = """
    smallest 2x2
    floor
    ===========
    =.........=
    =.........=
    =.........=
    ===========
    end
    booth Acme; 3x3; open 1+
    booth Globex; 3x3; open 1+
    booth Initech; 3x3; open 1+
    """
  with_tool(() => {
    expect run_command("plan -", input: hall) == CommandResult {
      exit_code: 1,
      stdout: """
           A B C D E F G H I J K
        1  = = = = = = = = = = =
        2  = . . 1 1 1 2 2 2 x =
        3  = . . 1 1 1 2 2 2 x =
        4  = . . 1 1 1 2 2 2 x =
        5  = = = = = = = = = = =

        Each booth's squares show its number.  = aisle  # column  . usable  x scrap

        No.  Exhibitor  Size  Place  Status  Frontage
          1  Acme       3x3   D2:F4  new     6 (north 3, south 3)
          2  Globex     3x3   G2:I4  new     6 (north 3, south 3)

        Not placed:
          3. Initech (3x3, at least 1 open side)
            The 7 places that suit it are taken. The least crowded, B2:D4, is held by Acme.

        Placed 2 of 3 booths.
        Of 27 squares of floor: 18 booked, 6 usable, 3 scrap (no use to a booth of 2x2 or more).

        """,
    }
  })
}

test "the default `smallest` may take its sides from two booths, even confirmed ones"
    with scenarios {
  hall = """
    floor
    ==============
    ..........#...
    ..........#...
    ..........#...
    end
    booth Acme; 4x3; open 1
    booth Globex; 2x6; open 1; at A2:F3
    """
  with_tool(() => {
    expect run_command("plan -", input: hall) == CommandResult {
      stdout: """
           A B C D E F G H I J K L M N
        1  = = = = = = = = = = = = = =
        2  2 2 2 2 2 2 1 1 1 1 # x x x
        3  2 2 2 2 2 2 1 1 1 1 # x x x
        4  x x x x x x 1 1 1 1 # x x x

        Each booth's squares show its number.  = aisle  # column  . usable  x scrap

        No.  Exhibitor  Size  Place  Status     Frontage
          1  Acme       4x3   G2:J4  new        4 (north 4)
          2  Globex     6x2   A2:F3  confirmed  6 (north 6)

        Placed 2 of 2 booths.
        Of 39 squares of floor: 24 booked, 0 usable, 15 scrap (no use to a booth of 4x2 or more).

        """,
    }
  })
}

test "the default `smallest` has no side shorter than 2" with scenarios {
  hall = """
    floor
    ===========
    ........#..
    ........#..
    ........###
    end
    booth Acme; 3x3; open 1
    booth Globex; 1x5; open 1
    """
  with_tool(() => {
    expect run_command("plan -", input: hall) == CommandResult {
      stdout: """
           A B C D E F G H I J K
        1  = = = = = = = = = = =
        2  2 2 2 2 2 1 1 1 # x x
        3  x x x x x 1 1 1 # x x
        4  x x x x x 1 1 1 # # #

        Each booth's squares show its number.  = aisle  # column  . usable  x scrap

        No.  Exhibitor  Size  Place  Status  Frontage
          1  Acme       3x3   F2:H4  new     3 (north 3)
          2  Globex     5x1   A2:E2  new     5 (north 5)

        Placed 2 of 2 booths.
        Of 28 squares of floor: 14 booked, 0 usable, 14 scrap (no use to a booth of 3x2 or more).

        """,
    }
  })
}

test "options ranks by the default `smallest`" with scenarios {
  hall = """
    floor
    =========
    .........
    .........
    .........
    end
    booth Acme; 4x3; open 1
    booth Globex; 5x3; open 1
    """
  with_tool(() => {
    expect run_command("options - Acme", input: hall) == CommandResult {
      stdout: """
        Acme (4x3, 1 open side) has 6 valid places:

        Rank  Place  Usable left  New scrap  Frontage
           1  A2:D4           15          0  4 (north 4)
           2  F2:I4           15          0  4 (north 4)
           3  B2:E4           12          3  4 (north 4)
           4  E2:H4           12          3  4 (north 4)
           5  C2:F4            0         15  4 (north 4)
           6  D2:G4            0         15  4 (north 4)

        """,
    }
  })
}
