// What the commands print for a hall with sponsors.
import server/scenarios { CommandResult, run_command }
import ../testing/tool { with_tool }

test "a sponsor chooses before the requests above it" with scenarios {
  hall = """
    smallest 2x2
    floor
    ===========
    ...........
    #.#.......#
    ......#..##
    end
    booth Acme; 3x2; open 1
    booth Globex; 3x2; open 1; sponsor
    booth Initech; 2x2; open 1
    """
  with_tool(() => {
    expect run_command("plan -", input: hall) == CommandResult {
      stdout: """
           A B C D E F G H I J K
        1  = = = = = = = = = = =
        2  x x x 2 2 1 1 1 3 3 x
        3  # x # 2 2 1 1 1 3 3 #
        4  x x x 2 2 x # x x # #

        Each booth's squares show its number.  = aisle  # column  . usable  x scrap

        No.  Exhibitor  Size  Place  Status   Frontage
          1  Acme       3x2   F2:H3  new      3 (north 3)
          2  Globex     2x3   D2:E4  sponsor  2 (north 2)
          3  Initech    2x2   I2:J3  new      2 (north 2)

        Placed 3 of 3 booths.
        Of 27 squares of floor: 16 booked, 0 usable, 11 scrap (no use to a booth of 2x2 or more).

        """,
    }
  })
}

test "a sponsor goes before a request that has fewer places, even if that books less floor"
    with scenarios {
  hall = """
    smallest 2x2
    floor
    ======
    ......
    ......
    end
    booth Acme; 6x2; open 1
    booth Globex; 2x2; open 1; sponsor
    booth Initech; 3x2; open 1
    """
  with_tool(() => {
    expect run_command("plan -", input: hall) == CommandResult {
      exit_code: 1,
      stdout: """
           A B C D E F
        1  = = = = = =
        2  2 2 3 3 3 x
        3  2 2 3 3 3 x

        Each booth's squares show its number.  = aisle  # column  . usable  x scrap

        No.  Exhibitor  Size  Place  Status   Frontage
          2  Globex     2x2   A2:B3  sponsor  2 (north 2)
          3  Initech    3x2   C2:E3  new      3 (north 3)

        Not placed:
          1. Acme (6x2, 1 open side)
            The only place that suits it, A2:F3, is taken by Globex and Initech.

        Placed 2 of 3 booths.
        Of 12 squares of floor: 10 booked, 0 usable, 2 scrap (no use to a booth of 2x2 or more).

        """,
    }
  })
}

test "the others are planned around a sponsor that comes last in the file" with scenarios {
  hall = """
    smallest 2x2
    floor
    ===========
    ......#....
    ......#....
    ..#.#..#...
    end
    booth Acme; 2x2; open 1
    booth Globex; 3x2; open 1
    booth Initech; 3x2; open 1
    booth Umbrella; 3x2; open 1; sponsor
    """
  with_tool(() => {
    expect run_command("plan -", input: hall) == CommandResult {
      stdout: """
           A B C D E F G H I J K
        1  = = = = = = = = = = =
        2  4 4 2 2 2 x # 1 1 3 3
        3  4 4 2 2 2 x # 1 1 3 3
        4  4 4 # x # x x # x 3 3

        Each booth's squares show its number.  = aisle  # column  . usable  x scrap

        No.  Exhibitor  Size  Place  Status   Frontage
          1  Acme       2x2   H2:I3  new      2 (north 2)
          2  Globex     3x2   C2:E3  new      3 (north 3)
          3  Initech    2x3   J2:K4  new      2 (north 2)
          4  Umbrella   2x3   A2:B4  sponsor  2 (north 2)

        Placed 4 of 4 booths.
        Of 28 squares of floor: 22 booked, 0 usable, 6 scrap (no use to a booth of 2x2 or more).

        """,
    }
  })
}

test "an earlier sponsor can crowd out a later one" with scenarios {
  hall = """
    smallest 2x2
    floor
    ========
    ....#...
    ....#...
    end
    booth Acme; 2x2; open 1; sponsor
    booth Globex; 4x2; open 1; sponsor
    booth Initech; 3x2; open 1
    """
  with_tool(() => {
    expect run_command("plan -", input: hall) == CommandResult {
      exit_code: 1,
      stdout: """
           A B C D E F G H
        1  = = = = = = = =
        2  1 1 . . # 3 3 3
        3  1 1 . . # 3 3 3

        Each booth's squares show its number.  = aisle  # column  . usable  x scrap

        No.  Exhibitor  Size  Place  Status   Frontage
          1  Acme       2x2   A2:B3  sponsor  2 (north 2)
          3  Initech    3x2   F2:H3  new      3 (north 3)

        Not placed:
          2. Globex (4x2, 1 open side)
            The only place that suits it, A2:D3, is taken by Acme.

        Placed 2 of 3 booths.
        Of 14 squares of floor: 10 booked, 4 usable, 0 scrap (no use to a booth of 2x2 or more).

        """,
    }
  })
}

test "sponsors keep to zones and separations, and a confirmed one shows as confirmed"
    with scenarios {
  hall = """
    smallest 2x2
    floor
    ============
    ............
    ............
    end
    zone Food; I2:L3; reserved
    booth Initech; 2x2; open 1
    booth Acme; 2x2; open 1; sponsor; at A2:B3
    booth Globex; 2x2; open 1; 2 from Acme; sponsor
    booth Bakery; 2x2; open 1; sponsor; in Food
    booth Hooli; 2x2; open 4; sponsor
    """
  with_tool(() => {
    expect run_command("plan -", input: hall) == CommandResult {
      exit_code: 1,
      stdout: """
           A B C D E F G H I J K L
        1  = = = = = = = = = = = =
        2  2 2 1 1 3 3 . . . . 4 4
        3  2 2 1 1 3 3 . . . . 4 4

        Each booth's squares show its number.  = aisle  # column  . usable  x scrap

        No.  Exhibitor  Size  Place  Status     Frontage
          1  Initech    2x2   C2:D3  new        2 (north 2)
          2  Acme       2x2   A2:B3  confirmed  2 (north 2)
          3  Globex     2x2   E2:F3  sponsor    2 (north 2)
          4  Bakery     2x2   K2:L3  sponsor    2 (north 2)

        Not placed:
          5. Hooli (2x2, 4 open sides)
            In this hall, a 2x2 booth can only have 1 open side.

        Placed 4 of 5 booths.
        Of 24 squares of floor: 16 booked, 8 usable, 0 scrap (no use to a booth of 2x2 or more).
        Zone Food (reserved): 8 squares of floor, 4 booked, 4 usable, 0 scrap.

        """,
    }
  })
}

test "plan says that a sponsor was moved, before it says who has no place" with scenarios {
  hall = """
    floor
    ========
    ....#...
    ....#...
    end
    booth Acme; 2x2; open 1; sponsor
    booth Globex; 4x2; open 1; sponsor
    booth Initech; 4x2; open 1; 1 from Acme
    """
  with_tool(() => {
    expect run_command("plan -", input: hall) == CommandResult {
      exit_code: 1,
      stdout: """
           A B C D E F G H
        1  = = = = = = = =
        2  3 3 3 3 # 1 1 x
        3  3 3 3 3 # 1 1 x

        Each booth's squares show its number.  = aisle  # column  . usable  x scrap

        No.  Exhibitor  Size  Place  Status   Frontage
          1  Acme       2x2   F2:G3  sponsor  2 (north 2)
          3  Initech    4x2   A2:D3  new      4 (north 4)

        Moved for a rival:
          1. Acme chose A2:B3, and is now at F2:G3.

        Not placed:
          2. Globex (4x2, 1 open side)
            The only place that suits it, A2:D3, is taken by Initech.

        Placed 2 of 3 booths.
        Of 14 squares of floor: 12 booked, 0 usable, 2 scrap (no use to a booth of 2x2 or more).

        """,
    }
  })
}

test "plan lists the sponsor that was moved, and not one that stayed" with scenarios {
  hall = """
    smallest 2x2
    floor
    ===========
    ..#....#...
    ..#....#...
    end
    booth Initech; 4x2; open 1; 1 from Acme
    booth Globex; 2x2; open 1; sponsor
    booth Acme; 2x2; open 1; sponsor
    """
  with_tool(() => {
    expect run_command("plan -", input: hall) == CommandResult {
      stdout: """
           A B C D E F G H I J K
        1  = = = = = = = = = = =
        2  2 2 # 1 1 1 1 # 3 3 x
        3  2 2 # 1 1 1 1 # 3 3 x

        Each booth's squares show its number.  = aisle  # column  . usable  x scrap

        No.  Exhibitor  Size  Place  Status   Frontage
          1  Initech    4x2   D2:G3  new      4 (north 4)
          2  Globex     2x2   A2:B3  sponsor  2 (north 2)
          3  Acme       2x2   I2:J3  sponsor  2 (north 2)

        Moved for a rival:
          3. Acme chose D2:E3, and is now at I2:J3.

        Placed 3 of 3 booths.
        Of 18 squares of floor: 16 booked, 0 usable, 2 scrap (no use to a booth of 2x2 or more).

        """,
    }
  })
}

test "options takes no notice of sponsors" with scenarios {
  hall = """
    smallest 2x2
    floor
    ======
    ......
    ......
    end
    booth Acme; 2x2; open 1; sponsor
    booth Globex; 3x2; open 1; sponsor
    """
  with_tool(() => {
    expect run_command("options - Globex", input: hall) == CommandResult {
      stdout: """
        Globex (3x2, 1 open side) has 4 valid places:

        Rank  Place  Usable left  New scrap  Frontage
           1  A2:C3            6          0  3 (north 3)
           2  D2:F3            6          0  3 (north 3)
           3  B2:D3            4          2  3 (north 3)
           4  C2:E3            4          2  3 (north 3)

        """,
    }
  })
}

test "confirm keeps `sponsor` as written" with scenarios {
  hall = """
    smallest 2x2
    floor
    =======
    .......
    .......
    end
    booth Acme; 4x2; open 1
    booth Globex; 3x2; open 1; sponsor

    """
  with_tool(() => {
    expect run_command("confirm -", input: hall) == CommandResult {
      stdout: """
        smallest 2x2
        floor
        =======
        .......
        .......
        end
        booth Acme; 4x2; open 1; at D2:G3
        booth Globex; 3x2; open 1; sponsor; at A2:C3

        """,
    }
  })
}

test "plan lists two moved sponsors in the file's order" with scenarios {
  hall = """
    smallest 2x2
    floor
    =============
    ...#.#.......
    ...#.#.......
    end
    booth Acme; 2x2; open 1; sponsor
    booth Globex; 2x2; open 1; 2 from Acme; sponsor
    booth Initech; 2x2; open 1; 5 from Acme
    booth Hooli; 2x2; open 1; 6 from Acme; 2 from Globex; sponsor
    """
  with_tool(() => {
    expect run_command("plan -", input: hall) == CommandResult {
      stdout: """
           A B C D E F G H I J K L M
        1  = = = = = = = = = = = = =
        2  1 1 x # x # 2 2 x 3 3 4 4
        3  1 1 x # x # 2 2 x 3 3 4 4

        Each booth's squares show its number.  = aisle  # column  . usable  x scrap

        No.  Exhibitor  Size  Place  Status   Frontage
          1  Acme       2x2   A2:B3  sponsor  2 (north 2)
          2  Globex     2x2   G2:H3  sponsor  2 (north 2)
          3  Initech    2x2   J2:K3  new      2 (north 2)
          4  Hooli      2x2   L2:M3  sponsor  2 (north 2)

        Moved for a rival:
          1. Acme chose G2:H3, and is now at A2:B3.
          2. Globex chose L2:M3, and is now at G2:H3.

        Placed 4 of 4 booths.
        Of 22 squares of floor: 16 booked, 0 usable, 6 scrap (no use to a booth of 2x2 or more).

        """,
    }
  })
}
