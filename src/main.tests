// These tests run the real main on a simulated machine.
import random
import server/scenarios { CommandResult, run_command }
import ./geometry { Rect }
import ./hall
import ./testing/hall_text
import ./testing/model
import ./testing/random_halls { Scale, hall_of_rivals, random_hall }
import ./testing/model_output { words_by_line }
import ./ranking
import ./usable { UsableFloor }

const strip = """
  floor
  ========
  =.......
  =.......
  end
  booth Acme; 2x2; open 2; at B2:C3

  """

fn with_tool(scene: fn()) {
  scenarios.run(main, autostart: false, files: [("strip", strip)], scene)
}

fn refused(message: Str) -> CommandResult {
  CommandResult { exit_code: 2, stderr: "booths: {message}\n" }
}

test "plan draws the booths, lists their frontage and explains the rest" with scenarios {
  with_tool(() => {
    hall = strip + "booth Hooli; 2x2; open 4\nbooth Globex; 2x4; open 1; 1 from Acme"
    expect run_command("plan -", input: hall) == CommandResult {
      exit_code: 1,
      stdout: """
           A B C D E F G H
        1  = = = = = = = =
        2  = 1 1 x 3 3 3 3
        3  = 1 1 x 3 3 3 3

        Each booth's squares show its number.  = aisle  # column  . usable  x scrap

        No.  Exhibitor  Size  Place  Status     Frontage
          1  Acme       2x2   B2:C3  confirmed  4 (north 2, west 2)
          3  Globex     4x2   E2:H3  new        4 (north 4)

        Not placed:
          2. Hooli (2x2, 4 open sides)
            In this hall, a 2x2 booth can only have 1 or 2 open sides.

        Placed 2 of 3 booths.
        Of 14 squares of floor: 12 booked, 0 usable, 2 scrap (no use to a booth of 2x2 or more).

        """,
    }

    complete = run_command("plan strip")
    expect complete.exit_code == 0 and complete.stdout.contains("\n2  = 1 1 . . . . .\n")
    expect not complete.stdout.contains("Not placed")
  })
}

const niche = """
  smallest 2x2
  floor
  ==============
  .....#..#.....
  .....#..#.....
  end
  booth Acme; 2x2; open 1
  booth Globex; 2x2; open 1; 6 from Acme

  """

test "a booth gives up the best place so that its rival fits too" with scenarios {
  with_tool(() => {
    expect run_command("plan -", input: niche) == CommandResult {
      stdout: """
           A B C D E F G H I J K L M N
        1  = = = = = = = = = = = = = =
        2  2 2 . . . # . . # 1 1 . . .
        3  2 2 . . . # . . # 1 1 . . .

        Each booth's squares show its number.  = aisle  # column  . usable  x scrap

        No.  Exhibitor  Size  Place  Status  Frontage
          1  Acme       2x2   J2:K3  new     2 (north 2)
          2  Globex     2x2   A2:B3  new     2 (north 2)

        Placed 2 of 2 booths.
        Of 24 squares of floor: 8 booked, 16 usable, 0 scrap (no use to a booth of 2x2 or more).

        """,
    }
  })
}

test "a confirmed booth isn't moved for its rival" with scenarios {
  with_tool(() => {
    hall = niche.replace("Acme; 2x2; open 1", "Acme; 2x2; open 1; at G2:H3")
    expect run_command("plan -", input: hall) == CommandResult {
      exit_code: 1,
      stdout: """
           A B C D E F G H I J K L M N
        1  = = = = = = = = = = = = = =
        2  . . . . . # 1 1 # . . . . .
        3  . . . . . # 1 1 # . . . . .

        Each booth's squares show its number.  = aisle  # column  . usable  x scrap

        No.  Exhibitor  Size  Place  Status     Frontage
          1  Acme       2x2   G2:H3  confirmed  2 (north 2)

        Not placed:
          2. Globex (2x2, 1 open side)
            The 8 free places that suit it are too near a rival. It has to be at least 6 from Acme (confirmed).

        Placed 1 of 2 booths.
        Of 24 squares of floor: 4 booked, 20 usable, 0 scrap (no use to a booth of 2x2 or more).

        """,
    }
  })
}

test "confirm has the places that the move gave" with scenarios {
  with_tool(() => {
    stdout = niche.replace("1\nbooth", "1; at J2:K3\nbooth").replace("Acme\n", "Acme; at A2:B3\n")
    expect run_command("confirm -", input: niche) == CommandResult { stdout }
  })
}

test "a reason describes the plan as it is after a move" with scenarios {
  hall = """
    floor
    =============
    ....##.......
    ....##.......
    end
    booth Acme; 3x2; open 1
    booth Globex; 3x2; open 1; 5 from Acme; 7 from Initech
    booth Initech; 2x2; open 1; 7 from Acme
    """
  with_tool(() => {
    expect run_command("plan -", input: hall) == CommandResult {
      exit_code: 1,
      stdout: """
           A B C D E F G H I J K L M
        1  = = = = = = = = = = = = =
        2  1 1 1 x # # . . . . 2 2 2
        3  1 1 1 x # # . . . . 2 2 2

        Each booth's squares show its number.  = aisle  # column  . usable  x scrap

        No.  Exhibitor  Size  Place  Status  Frontage
          1  Acme       3x2   A2:C3  new     3 (north 3)
          2  Globex     3x2   K2:M3  new     3 (north 3)

        Not placed:
          3. Initech (2x2, 1 open side)
            The 3 free places that suit it are too near a rival. It has to be at least 7 from Globex and 7 from Acme.

        Placed 2 of 3 booths.
        Of 22 squares of floor: 12 booked, 8 usable, 2 scrap (no use to a booth of 2x2 or more).

        """,
    }
  })
}

test "plan keeps booths in their zones, and totals each zone" with scenarios {
  hall = """
    smallest 2x2
    floor
    ============
    =..........=
    =..........=
    =..........=
    =..........=
    ============
    end
    zone Food; A4:H6; reserved
    zone Power; F1:L6
    booth Acme; 3x2; open 2
    booth Bakery; 2x2; open 1; in Food; in Power
    booth Cheese; 3x2; open 2; in Food
    booth Globex; 3x2; open 1; in Power
    booth Initech; 2x2; open 2; at J4:K5
    """
  with_tool(() => {
    expect run_command("plan -", input: hall) == CommandResult {
      stdout: """
           A B C D E F G H I J K L
        1  = = = = = = = = = = = =
        2  = 1 1 1 . . 4 4 4 . . =
        3  = 1 1 1 . . 4 4 4 . . =
        4  = 3 3 3 . . 2 2 x 5 5 =
        5  = 3 3 3 . . 2 2 x 5 5 =
        6  = = = = = = = = = = = =

        Each booth's squares show its number.  = aisle  # column  . usable  x scrap

        No.  Exhibitor  Size  Place  Status     Frontage
          1  Acme       3x2   B2:D3  new        5 (north 3, west 2)
          2  Bakery     2x2   G4:H5  new        2 (south 2)
          3  Cheese     3x2   B4:D5  new        5 (south 3, west 2)
          4  Globex     3x2   G2:I3  new        3 (north 3)
          5  Initech    2x2   J4:K5  confirmed  4 (east 2, south 2)

        Placed 5 of 5 booths.
        Of 40 squares of floor: 26 booked, 12 usable, 2 scrap (no use to a booth of 2x2 or more).
        Zone Food (reserved): 14 squares of floor, 10 booked, 4 usable, 0 scrap.
        Zone Power: 24 squares of floor, 14 booked, 8 usable, 2 scrap.

        """,
    }
  })
}

test "a reserved zone bars the others, and its edge makes scrap" with scenarios {
  hall = """
    smallest 2x2
    floor
    =========
    .........
    .........
    end
    zone Food; G2:I3; reserved
    booth Acme; 3x2; open 1
    """
  with_tool(() => {
    expect run_command("options - Acme", input: hall) == CommandResult {
      stdout: """
        Acme (3x2, 1 open side) has 4 valid places:

        Rank  Place  Usable left  New scrap  Frontage
           1  A2:C3           12          0  3 (north 3)
           2  D2:F3           12          0  3 (north 3)
           3  B2:D3           10          2  3 (north 3)
           4  C2:E3           10          2  3 (north 3)

        """,
    }
  })
}

test "a booth may span a zone's rectangles, and names each zone once" with scenarios {
  hall = """
    smallest 2x2
    floor
    ==========
    ..........
    ..........
    ..........
    end
    zone Wet Floor; B2:D4; E2:H3
    zone Power; C1:J4
    booth Bakery; 3x2; open 1; in power; in WET FLOOR; in Power
    """
  with_tool(() => {
    expect run_command("options - Bakery", input: hall) == CommandResult {
      stdout: """
        Bakery (3x2, 1 open side, in Wet Floor and Power) has 5 valid places:

        Rank  Place  Usable left  New scrap  Frontage
           1  C2:D4           24          0  2 (north 2)
           2  C2:E3           21          3  3 (north 3)
           3  D2:F3           21          3  3 (north 3)
           4  E2:G3           21          3  3 (north 3)
           5  F2:H3           21          3  3 (north 3)

        """,
    }
  })
}

test "plan gives the first reason that applies, counting only what the zones allow" with scenarios {
  hall = """
    smallest 2x2
    floor
    =============
    ............=
    ............=
    end
    zone Craft; I1:M3; reserved
    zone Food; A1:D3; reserved
    zone Quiet; C2:F3
    booth Acme; 4x2; open 1; at E2:H3
    booth Globex; 2x2; open 2
    booth Initech; 5x2; open 1
    booth Bakery; 2x2; open 2; in Food
    booth Hooli; 2x2; open 1
    booth Cheese; 2x2; open 4; in Food
    booth Stark; 3x2; open 1; in Quiet
    booth Dairy; 2x2; open 1; in Food; 2 from Acme
    booth Eggs; 2x2; open 1; in Food; 1 from Acme
    """
  with_tool(() => {
    expect run_command("plan -", input: hall) == CommandResult {
      exit_code: 1,
      stdout: """
           A B C D E F G H I J K L M
        1  = = = = = = = = = = = = =
        2  8 8 . . 1 1 1 1 . . . . =
        3  8 8 . . 1 1 1 1 . . . . =

        Each booth's squares show its number.  = aisle  # column  . usable  x scrap

        No.  Exhibitor  Size  Place  Status     Frontage
          1  Acme       4x2   E2:H3  confirmed  4 (north 4)
          8  Dairy      2x2   A2:B3  new        2 (north 2)

        Not placed:
          2. Globex (2x2, 2 open sides)
            Every place that suits it uses floor reserved for Craft.
          3. Initech (5x2, 1 open side)
            Every place that suits it uses floor reserved for Craft or Food.
          4. Bakery (2x2, 2 open sides, in Food)
            No place that suits it lies wholly in Food.
          5. Hooli (2x2, 1 open side)
            The 3 places that suit it are taken. The least crowded, E2:F3, is held by Acme (confirmed).
          6. Cheese (2x2, 4 open sides, in Food)
            In this hall, a 2x2 booth can only have 1 or 2 open sides.
          7. Stark (3x2, 1 open side, in Quiet)
            Every place that suits it uses floor reserved for Food.
          9. Eggs (2x2, 1 open side, in Food)
            The only free place that suits it, C2:D3, is too near a rival. It has to be at least 1 from Acme (confirmed).

        Placed 2 of 9 booths.
        Of 24 squares of floor: 12 booked, 12 usable, 0 scrap (no use to a booth of 2x2 or more).
        Zone Craft (reserved): 8 squares of floor, 0 booked, 8 usable, 0 scrap.
        Zone Food (reserved): 8 squares of floor, 4 booked, 4 usable, 0 scrap.
        Zone Quiet: 8 squares of floor, 4 booked, 4 usable, 0 scrap.

        """,
    }
  })
}

test "a rival moves within its zone, and confirm keeps the zones as written" with scenarios {
  hall = """
    smallest 2x2
    floor
    =================
    .....#..#........
    .....#..#........
    end
    booth Acme; 2x2; open 1; in East
    booth Globex; 2x2; open 1; 8 from Acme
    booth Bakery; 2x2; open 1; in Food
    zone East; G2:N3
    zone Food; O2:Q3; reserved

    """
  with_tool(() => {
    expect run_command("confirm -", input: hall) == CommandResult {
      stdout: """
        smallest 2x2
        floor
        =================
        .....#..#........
        .....#..#........
        end
        booth Acme; 2x2; open 1; in East; at M2:N3
        booth Globex; 2x2; open 1; 8 from Acme; at A2:B3
        booth Bakery; 2x2; open 1; in Food; at P2:Q3
        zone East; G2:N3
        zone Food; O2:Q3; reserved

        """,
    }
  })
}

test "a confirmed booth on floor reserved for others is refused" with scenarios {
  hall = """
    smallest 2x2
    floor
    ========
    ........
    ........
    end
    zone Food; A2:D3; reserved
    booth Bakery; 2x2; open 1; in Food; at A2:B3
    booth Acme; 2x2; open 1; at D2:E3
    """
  with_tool(() => {
    expect run_command("plan -", input: hall)
      == refused("line 9: Acme can't stand where it's confirmed: that uses floor reserved for Food")
  })
}

test "of two zones that reserve the same floor, the later is refused" with scenarios {
  hall = """
    smallest 2x2
    floor
    ========
    ........
    ........
    end
    zone Food; A1:C3; reserved
    zone Craft; A1:H1; D2:E3; reserved
    zone Toys; E3:H3; reserved
    booth Acme; 2x2; open 1
    """
  with_tool(() => {
    expect run_command("confirm -", input: hall)
      == refused("line 9: E3 is already reserved for Craft")
  })
}

test "an unknown zone is refused" with scenarios {
  hall = """
    smallest 2x2
    floor
    ========
    ........
    ........
    end
    zone Food; A2:D3
    booth Bakery; 2x2; open 1; in Fod
    """
  with_tool(() => {
    expect run_command("plan -", input: hall) == refused("line 8: there's no zone named Fod")
  })
}

test "a sponsor goes before a request that has fewer places, even if that books less floor"
    with scenarios {
  hall = """
    smallest 2x2
    floor
    ======
    ......
    ......
    end
    booth Acme; 6x2; open 1
    booth Globex; 2x2; open 1; sponsor
    booth Initech; 3x2; open 1
    """
  with_tool(() => {
    expect run_command("plan -", input: hall) == CommandResult {
      exit_code: 1,
      stdout: """
           A B C D E F
        1  = = = = = =
        2  2 2 3 3 3 x
        3  2 2 3 3 3 x

        Each booth's squares show its number.  = aisle  # column  . usable  x scrap

        No.  Exhibitor  Size  Place  Status   Frontage
          2  Globex     2x2   A2:B3  sponsor  2 (north 2)
          3  Initech    3x2   C2:E3  new      3 (north 3)

        Not placed:
          1. Acme (6x2, 1 open side)
            The only place that suits it, A2:F3, is taken by Globex and Initech.

        Placed 2 of 3 booths.
        Of 12 squares of floor: 10 booked, 0 usable, 2 scrap (no use to a booth of 2x2 or more).

        """,
    }
  })
}

test "an earlier sponsor can crowd out a later one" with scenarios {
  hall = """
    smallest 2x2
    floor
    ========
    ....#...
    ....#...
    end
    booth Acme; 2x2; open 1; sponsor
    booth Globex; 4x2; open 1; sponsor
    booth Initech; 3x2; open 1
    """
  with_tool(() => {
    expect run_command("plan -", input: hall) == CommandResult {
      exit_code: 1,
      stdout: """
           A B C D E F G H
        1  = = = = = = = =
        2  1 1 . . # 3 3 3
        3  1 1 . . # 3 3 3

        Each booth's squares show its number.  = aisle  # column  . usable  x scrap

        No.  Exhibitor  Size  Place  Status   Frontage
          1  Acme       2x2   A2:B3  sponsor  2 (north 2)
          3  Initech    3x2   F2:H3  new      3 (north 3)

        Not placed:
          2. Globex (4x2, 1 open side)
            The only place that suits it, A2:D3, is taken by Acme.

        Placed 2 of 3 booths.
        Of 14 squares of floor: 10 booked, 4 usable, 0 scrap (no use to a booth of 2x2 or more).

        """,
    }
  })
}

test "a sponsor chooses before the requests above it" with scenarios {
  hall = """
    smallest 2x2
    floor
    ===========
    ...........
    #.#.......#
    ......#..##
    end
    booth Acme; 3x2; open 1
    booth Globex; 3x2; open 1; sponsor
    booth Initech; 2x2; open 1
    """
  with_tool(() => {
    expect run_command("plan -", input: hall) == CommandResult {
      stdout: """
           A B C D E F G H I J K
        1  = = = = = = = = = = =
        2  x x x 2 2 1 1 1 3 3 x
        3  # x # 2 2 1 1 1 3 3 #
        4  x x x 2 2 x # x x # #

        Each booth's squares show its number.  = aisle  # column  . usable  x scrap

        No.  Exhibitor  Size  Place  Status   Frontage
          1  Acme       3x2   F2:H3  new      3 (north 3)
          2  Globex     2x3   D2:E4  sponsor  2 (north 2)
          3  Initech    2x2   I2:J3  new      2 (north 2)

        Placed 3 of 3 booths.
        Of 27 squares of floor: 16 booked, 0 usable, 11 scrap (no use to a booth of 2x2 or more).

        """,
    }
  })
}

test "the others are planned around a sponsor that comes last in the file" with scenarios {
  hall = """
    smallest 2x2
    floor
    ===========
    ......#....
    ......#....
    ..#.#..#...
    end
    booth Acme; 2x2; open 1
    booth Globex; 3x2; open 1
    booth Initech; 3x2; open 1
    booth Umbrella; 3x2; open 1; sponsor
    """
  with_tool(() => {
    expect run_command("plan -", input: hall) == CommandResult {
      stdout: """
           A B C D E F G H I J K
        1  = = = = = = = = = = =
        2  4 4 2 2 2 x # 1 1 3 3
        3  4 4 2 2 2 x # 1 1 3 3
        4  4 4 # x # x x # x 3 3

        Each booth's squares show its number.  = aisle  # column  . usable  x scrap

        No.  Exhibitor  Size  Place  Status   Frontage
          1  Acme       2x2   H2:I3  new      2 (north 2)
          2  Globex     3x2   C2:E3  new      3 (north 3)
          3  Initech    2x3   J2:K4  new      2 (north 2)
          4  Umbrella   2x3   A2:B4  sponsor  2 (north 2)

        Placed 4 of 4 booths.
        Of 28 squares of floor: 22 booked, 0 usable, 6 scrap (no use to a booth of 2x2 or more).

        """,
    }
  })
}

test "sponsors keep to zones and separations, and a confirmed one shows as confirmed"
    with scenarios {
  hall = """
    smallest 2x2
    floor
    ============
    ............
    ............
    end
    zone Food; I2:L3; reserved
    booth Initech; 2x2; open 1
    booth Acme; 2x2; open 1; sponsor; at A2:B3
    booth Globex; 2x2; open 1; 2 from Acme; sponsor
    booth Bakery; 2x2; open 1; sponsor; in Food
    booth Hooli; 2x2; open 4; sponsor
    """
  with_tool(() => {
    expect run_command("plan -", input: hall) == CommandResult {
      exit_code: 1,
      stdout: """
           A B C D E F G H I J K L
        1  = = = = = = = = = = = =
        2  2 2 1 1 3 3 . . . . 4 4
        3  2 2 1 1 3 3 . . . . 4 4

        Each booth's squares show its number.  = aisle  # column  . usable  x scrap

        No.  Exhibitor  Size  Place  Status     Frontage
          1  Initech    2x2   C2:D3  new        2 (north 2)
          2  Acme       2x2   A2:B3  confirmed  2 (north 2)
          3  Globex     2x2   E2:F3  sponsor    2 (north 2)
          4  Bakery     2x2   K2:L3  sponsor    2 (north 2)

        Not placed:
          5. Hooli (2x2, 4 open sides)
            In this hall, a 2x2 booth can only have 1 open side.

        Placed 4 of 5 booths.
        Of 24 squares of floor: 16 booked, 8 usable, 0 scrap (no use to a booth of 2x2 or more).
        Zone Food (reserved): 8 squares of floor, 4 booked, 4 usable, 0 scrap.

        """,
    }
  })
}

test "plan says that a sponsor was moved, before it says who has no place" with scenarios {
  hall = """
    floor
    ========
    ....#...
    ....#...
    end
    booth Acme; 2x2; open 1; sponsor
    booth Globex; 4x2; open 1; sponsor
    booth Initech; 4x2; open 1; 1 from Acme
    """
  with_tool(() => {
    expect run_command("plan -", input: hall) == CommandResult {
      exit_code: 1,
      stdout: """
           A B C D E F G H
        1  = = = = = = = =
        2  3 3 3 3 # 1 1 x
        3  3 3 3 3 # 1 1 x

        Each booth's squares show its number.  = aisle  # column  . usable  x scrap

        No.  Exhibitor  Size  Place  Status   Frontage
          1  Acme       2x2   F2:G3  sponsor  2 (north 2)
          3  Initech    4x2   A2:D3  new      4 (north 4)

        Moved for a rival:
          1. Acme chose A2:B3, and is now at F2:G3.

        Not placed:
          2. Globex (4x2, 1 open side)
            The only place that suits it, A2:D3, is taken by Initech.

        Placed 2 of 3 booths.
        Of 14 squares of floor: 12 booked, 0 usable, 2 scrap (no use to a booth of 2x2 or more).

        """,
    }
  })
}

test "plan lists the sponsor that was moved, and not one that stayed" with scenarios {
  hall = """
    smallest 2x2
    floor
    ===========
    ..#....#...
    ..#....#...
    end
    booth Initech; 4x2; open 1; 1 from Acme
    booth Globex; 2x2; open 1; sponsor
    booth Acme; 2x2; open 1; sponsor
    """
  with_tool(() => {
    expect run_command("plan -", input: hall) == CommandResult {
      stdout: """
           A B C D E F G H I J K
        1  = = = = = = = = = = =
        2  2 2 # 1 1 1 1 # 3 3 x
        3  2 2 # 1 1 1 1 # 3 3 x

        Each booth's squares show its number.  = aisle  # column  . usable  x scrap

        No.  Exhibitor  Size  Place  Status   Frontage
          1  Initech    4x2   D2:G3  new      4 (north 4)
          2  Globex     2x2   A2:B3  sponsor  2 (north 2)
          3  Acme       2x2   I2:J3  sponsor  2 (north 2)

        Moved for a rival:
          3. Acme chose D2:E3, and is now at I2:J3.

        Placed 3 of 3 booths.
        Of 18 squares of floor: 16 booked, 0 usable, 2 scrap (no use to a booth of 2x2 or more).

        """,
    }
  })
}

test "confirm keeps `sponsor` as written" with scenarios {
  hall = """
    smallest 2x2
    floor
    =======
    .......
    .......
    end
    booth Acme; 4x2; open 1
    booth Globex; 3x2; open 1; sponsor

    """
  with_tool(() => {
    expect run_command("confirm -", input: hall) == CommandResult {
      stdout: """
        smallest 2x2
        floor
        =======
        .......
        .......
        end
        booth Acme; 4x2; open 1; at D2:G3
        booth Globex; 3x2; open 1; sponsor; at A2:C3

        """,
    }
  })
}

test "options takes no notice of sponsors" with scenarios {
  hall = """
    smallest 2x2
    floor
    ======
    ......
    ......
    end
    booth Acme; 2x2; open 1; sponsor
    booth Globex; 3x2; open 1; sponsor
    """
  with_tool(() => {
    expect run_command("options - Globex", input: hall) == CommandResult {
      stdout: """
        Globex (3x2, 1 open side) has 4 valid places:

        Rank  Place  Usable left  New scrap  Frontage
           1  A2:C3            6          0  3 (north 3)
           2  D2:F3            6          0  3 (north 3)
           3  B2:D3            4          2  3 (north 3)
           4  C2:E3            4          2  3 (north 3)

        """,
    }
  })
}

test "`sponsor` twice on a line is refused" with scenarios {
  hall = """
    floor
    ====
    ....
    ....
    end
    booth Acme; 2x2; open 1; sponsor; sponsor
    """
  with_tool(() => {
    expect run_command("plan -", input: hall) == refused("line 6: `sponsor` is given twice")
  })
}

test "with no `smallest`, booths that fill an island all get a place" with scenarios {
  hall = """
    floor
    ===========
    =.........=
    =.........=
    =.........=
    ===========
    end
    booth Acme; 3x3; open 1+
    booth Globex; 3x3; open 1+
    booth Initech; 3x3; open 1+
    """
  with_tool(() => {
    expect run_command("plan -", input: hall) == CommandResult {
      stdout: """
           A B C D E F G H I J K
        1  = = = = = = = = = = =
        2  = 2 2 2 1 1 1 3 3 3 =
        3  = 2 2 2 1 1 1 3 3 3 =
        4  = 2 2 2 1 1 1 3 3 3 =
        5  = = = = = = = = = = =

        Each booth's squares show its number.  = aisle  # column  . usable  x scrap

        No.  Exhibitor  Size  Place  Status  Frontage
          1  Acme       3x3   E2:G4  new     6 (north 3, south 3)
          2  Globex     3x3   B2:D4  new     9 (north 3, south 3, west 3)
          3  Initech    3x3   H2:J4  new     9 (north 3, east 3, south 3)

        Placed 3 of 3 booths.
        Of 27 squares of floor: 27 booked, 0 usable, 0 scrap (no use to a booth of 3x3 or more).

        """,
    }
  })
}

test "a `smallest` line wins over the booths' sizes" with scenarios {
  hall = """
    smallest 2x2
    floor
    ===========
    =.........=
    =.........=
    =.........=
    ===========
    end
    booth Acme; 3x3; open 1+
    booth Globex; 3x3; open 1+
    booth Initech; 3x3; open 1+
    """
  with_tool(() => {
    expect run_command("plan -", input: hall) == CommandResult {
      exit_code: 1,
      stdout: """
           A B C D E F G H I J K
        1  = = = = = = = = = = =
        2  = . . 1 1 1 2 2 2 x =
        3  = . . 1 1 1 2 2 2 x =
        4  = . . 1 1 1 2 2 2 x =
        5  = = = = = = = = = = =

        Each booth's squares show its number.  = aisle  # column  . usable  x scrap

        No.  Exhibitor  Size  Place  Status  Frontage
          1  Acme       3x3   D2:F4  new     6 (north 3, south 3)
          2  Globex     3x3   G2:I4  new     6 (north 3, south 3)

        Not placed:
          3. Initech (3x3, at least 1 open side)
            The 7 places that suit it are taken. The least crowded, B2:D4, is held by Acme.

        Placed 2 of 3 booths.
        Of 27 squares of floor: 18 booked, 6 usable, 3 scrap (no use to a booth of 2x2 or more).

        """,
    }
  })
}

test "the default `smallest` may take its sides from two booths, even confirmed ones"
    with scenarios {
  hall = """
    floor
    ==============
    ..........#...
    ..........#...
    ..........#...
    end
    booth Acme; 4x3; open 1
    booth Globex; 2x6; open 1; at A2:F3
    """
  with_tool(() => {
    expect run_command("plan -", input: hall) == CommandResult {
      stdout: """
           A B C D E F G H I J K L M N
        1  = = = = = = = = = = = = = =
        2  2 2 2 2 2 2 1 1 1 1 # x x x
        3  2 2 2 2 2 2 1 1 1 1 # x x x
        4  x x x x x x 1 1 1 1 # x x x

        Each booth's squares show its number.  = aisle  # column  . usable  x scrap

        No.  Exhibitor  Size  Place  Status     Frontage
          1  Acme       4x3   G2:J4  new        4 (north 4)
          2  Globex     6x2   A2:F3  confirmed  6 (north 6)

        Placed 2 of 2 booths.
        Of 39 squares of floor: 24 booked, 0 usable, 15 scrap (no use to a booth of 4x2 or more).

        """,
    }
  })
}

test "options ranks by the default `smallest`" with scenarios {
  hall = """
    floor
    =========
    .........
    .........
    .........
    end
    booth Acme; 4x3; open 1
    booth Globex; 5x3; open 1
    """
  with_tool(() => {
    expect run_command("options - Acme", input: hall) == CommandResult {
      stdout: """
        Acme (4x3, 1 open side) has 6 valid places:

        Rank  Place  Usable left  New scrap  Frontage
           1  A2:D4           15          0  4 (north 4)
           2  F2:I4           15          0  4 (north 4)
           3  B2:E4           12          3  4 (north 4)
           4  E2:H4           12          3  4 (north 4)
           5  C2:F4            0         15  4 (north 4)
           6  D2:G4            0         15  4 (north 4)

        """,
    }
  })
}

test "the default `smallest` has no side shorter than 2" with scenarios {
  hall = """
    floor
    ===========
    ........#..
    ........#..
    ........###
    end
    booth Acme; 3x3; open 1
    booth Globex; 1x5; open 1
    """
  with_tool(() => {
    expect run_command("plan -", input: hall) == CommandResult {
      stdout: """
           A B C D E F G H I J K
        1  = = = = = = = = = = =
        2  2 2 2 2 2 1 1 1 # x x
        3  x x x x x 1 1 1 # x x
        4  x x x x x 1 1 1 # # #

        Each booth's squares show its number.  = aisle  # column  . usable  x scrap

        No.  Exhibitor  Size  Place  Status  Frontage
          1  Acme       3x3   F2:H4  new     3 (north 3)
          2  Globex     5x1   A2:E2  new     5 (north 5)

        Placed 2 of 2 booths.
        Of 28 squares of floor: 14 booked, 0 usable, 14 scrap (no use to a booth of 3x2 or more).

        """,
    }
  })
}

test "a zone's totals have plurals and commas" with scenarios {
  rows = "{".".repeat(1200)}\n".repeat(3)
  zones = "zone All; A1:ATD4\nzone One; A1:A2; reserved\nzone Aisle; A1:B1"
  with_tool(() => {
    hall = "smallest 2x2\nfloor\n{"=".repeat(1200)}\n{rows}end\n{zones}\nbooth A; 600x2; open 1; at WC2:ATD3"
    expect run_command("plan -", input: hall).stdout.lines().last_items(3) == [
      "Zone All: 3,600 squares of floor, 1,200 booked, 1,797 usable, 603 scrap.",
      "Zone One (reserved): 1 square of floor, 0 booked, 0 usable, 1 scrap.",
      "Zone Aisle: 0 squares of floor, 0 booked, 0 usable, 0 scrap.",
    ]
  })
}

test "an island's frontage has all four sides" with scenarios {
  hall = "floor\n=====\n=...=\n=...=\n=====\nend\nbooth A; 2x3; open 4"
  with_tool(() => {
    expect run_command("plan -", input: hall).stdout
      .contains("3x2   B2:D3  new     10 (north 3, east 2, south 3, west 2)\n")
  })
}

test "options ranks the places that the confirmed booths leave" with scenarios {
  with_tool(() => {
    hall = strip + "booth Globex; 2x2; open 1; 1 from Acme"
    expect run_command("options - globex", input: hall) == CommandResult {
      stdout: """
        Globex (2x2, 1 open side) has 3 valid places:

        Rank  Place  Usable left  New scrap  Frontage
           1  G2:H3            6          0  2 (north 2)
           2  E2:F3            4          2  2 (north 2)
           3  F2:G3            4          2  2 (north 2)

        """,
    }

    expect run_command("options - Globex --top 1", input: hall).stdout.lines() == [
      "Globex (2x2, 1 open side) has 3 valid places, of which the best 1:",
      "",
      "Rank  Place  Usable left  New scrap  Frontage",
      "   1  G2:H3            6          0  2 (north 2)",
    ]
    expect run_command("options - B", input: strip + "booth B; 9x9; open 1") == CommandResult {
      exit_code: 1,
      stdout: "B has no valid place. The hall has no clear 9x9 area with a whole side on an aisle.\n",
    }
  })
}

test "confirm adds the new places, and leaves the rest of the file alone" with scenarios {
  ending = each("\n", "\r\n")
  before = "{strip}# Late:\nbooth B;  5x2; open 1\nbooth C; 2x2; open 1\n".replace("\n", ending)
  after = before.replace("5x2; open 1", "5x2; open 1; at D2:H3")
  with_tool(() => {
    expect run_command("confirm -", input: before) == CommandResult { exit_code: 1, stdout: after }
    expect run_command("confirm strip") == CommandResult { stdout: strip }
  })
}

test "confirm puts `at` before a line break that ends the line" with scenarios {
  hall = "floor\n==========\n..........\n..........\nend\n"
  input = hall
    + "booth Acme; 2x2; open 1\u{B}\n"
    + "booth Globex; 2x2; open 1\u{85}\n"
    + "booth Initech; 2x2; open 1\u{2028}\n"
    + "booth Hooli; 2x2; open 1 \u{2029}\r\n"
    + "booth Stark; 2x2; open 1\u{C}\n"
  stdout = hall
    + "booth Acme; 2x2; open 1; at A2:B3\u{B}\n"
    + "booth Globex; 2x2; open 1; at C2:D3\u{85}\n"
    + "booth Initech; 2x2; open 1; at E2:F3\u{2028}\n"
    + "booth Hooli; 2x2; open 1; at G2:H3 \u{2029}\r\n"
    + "booth Stark; 2x2; open 1; at I2:J3\u{C}\n"
  with_tool(() => {
    expect run_command("confirm -", input: input) == CommandResult { stdout }
    expect run_command("plan -", input: stdout).exit_code == 0
  })
}

// The model's function of this name is too slow for a large hall.
fn sponsors_choices(hall: hall.Hall) -> List<Rect?> {
  var layout = Layout.confirmed(hall)
  for booth in model.sponsors(hall, model.waiting(hall)) {
    var usable = UsableFloor.of(layout)
    if ranking.rank(layout, edit usable, booth).first() is some(best) {
      layout.add(booth, best.place)
    }
  }

  copy layout.places
}

// Other tests compare the planner's places, the ranking and the reasons with the model. These three
// take them as given, and check what's printed of them.
test "plan prints what the model does" (seed: u64, scale: Scale) with scenarios {
  hall = random_hall(seed, scale)
  layout = planner.plan(Layout.confirmed(hall)).layout
  expected = model_output.plan(hall, sponsors_choices(hall), layout.places, booth => {
    refusal.of_request(layout, booth)
  })

  with_tool(() => {
    ran = run_command("plan -", input: hall_text.file_of(hall))
    expect ran.stdout.starts_with(model_output.drawing(hall, layout.places))
    expect words_by_line(ran.stdout) == words_by_line(expected)
    expect ran.exit_code == if expected.contains("Not placed") { 1 } else { 0 }
  })
}

// Few random halls move a sponsor, so generated seeds would try hardly any.
test "plan lists each sponsor that isn't where it chose, and nobody else" with scenarios {
  var moved = 0, let_in_late = 0
  with_tool(() => {
    for seed in 0..8000 {
      hall = hall_of_rivals(u64(seed), :small_sponsored)
      (chosen, layout) = (sponsors_choices(hall), planner.plan(Layout.confirmed(hall)).layout)
      upset = model.sponsors(hall, model.waiting(hall))
        .filter(booth => layout.places[booth] != chosen[booth])
      if upset.is_empty() { continue }

      moved += upset.count(booth => chosen[booth] is not none)
      let_in_late += upset.count(booth => chosen[booth] is none)
      expected = model_output.plan(hall, model.sponsors_choices(hall), layout.places, booth => {
        refusal.of_request(layout, booth)
      })

      expect words_by_line(run_command("plan -", input: hall_text.file_of(hall)).stdout)
        == words_by_line(expected)
    }
  })

  expect moved >= 100 and let_in_late >= 30
}

type FewPlaces = Int where 1 <= it <= 3

test "options prints what the model does" (seed: u64, scale: Scale, few: FewPlaces) with scenarios {
  hall = random_hall(seed, scale)
  layout = Layout.confirmed(hall)
  var usable = UsableFloor.of(layout)
  (flag, top) = if scale.is_small() { ("", 10) } else { (" --top {few}", few) }
  with_tool(() => {
    for booth in model.waiting(hall).first_items(3) {
      ranked = ranking.rank(layout, edit usable, booth).map(candidate => candidate.place)
      ran = run_command("options - N{booth}{flag}", input: hall_text.file_of(hall))
      if ranked.is_empty() {
        stdout = "N{booth} has no valid place. {refusal.of_request(layout, booth)}\n"
        expect ran == CommandResult { exit_code: 1, stdout }
      } else {
        expected = model_output.options(hall, booth, ranked, top)
        expect ran.exit_code == 0 and words_by_line(ran.stdout) == words_by_line(expected)
      }
    }
  })
}

test "confirm prints the hall with the plan's places" (seed: u64, scale: Scale) with scenarios {
  hall = random_hall(seed, scale)
  var settled = copy hall
  for booth, place in planner.plan(Layout.confirmed(hall)).layout.places {
    settled.requests[booth].confirmed = place
  }

  exit_code = if model.waiting(settled).is_empty() { 0 } else { 1 }
  with_tool(() => {
    expect run_command("confirm -", input: hall_text.file_of(hall))
      == CommandResult { exit_code, stdout: hall_text.file_of(settled) }
  })
}

// All that Unicode calls white space, but for LF.
const spaces = "\t\u{B}\u{C}\r \u{85}\u{A0}\u{1680}\u{2000}\u{2001}\u{2002}\u{2003}\u{2004}\u{2005}"
  + "\u{2006}\u{2007}\u{2008}\u{2009}\u{200A}\u{2028}\u{2029}\u{202F}\u{205F}\u{3000}"

// Puts some space before and after each of the booths' lines, which is the same for the same seed.
fn with_margins(text: Str, seed: u64) -> Text {
  var rng = random.new(seed)
  letters = spaces.char_list()
  lines = text.lines().map(line => {
    margins = List.filled_by(2, _ => {
      List.filled_by(rng.below(4), _ => "{letters[rng.below(letters.size)]}").join("")
    })

    if line.starts_with("booth") { "{margins[0]}{line}{margins[1]}" } else { copy line }
  })

  lines.join("\n")
}

test "what confirm writes reads back, whatever space is around a line" (seed: u64, scale: Scale) {
  var hall = random_hall(seed, scale)
  text = with_margins(hall_text.file_of(hall), seed)
  layout = planner.plan(confirmed_layout(text)).layout
  saved = hall_file.with_confirmations(text, layout)
  for booth, place in layout.places { hall.requests[booth].confirmed = place }
  expect saved == with_margins(hall_text.file_of(hall), seed)
  expect confirmed_layout(saved).places == layout.places
}

test "a hall with no `smallest` gets what it would with its default written in" (
  seed: u64,
  scale: Scale,
) with scenarios {
  var hall = random_hall(seed, scale)
  hall.smallest = model.default_smallest(hall)
  written = hall_text.file_of(hall)
  left_out = written.replace("smallest", "# smallest")
  with_tool(() => {
    for command in ["plan -", "options - N0"] {
      expect run_command(command, input: left_out) == run_command(command, input: written)
    }

    expect run_command("confirm -", input: left_out).stdout
      == run_command("confirm -", input: written).stdout.replace("smallest", "# smallest")
  })
}

test "booths that were confirmed stay put when more requests come" (seed: u64, scale: Scale) {
  text = hall_text.file_of(random_hall(seed, scale))
  first = planner.plan(confirmed_layout(text)).layout
  saved = hall_file.with_confirmations(text, first)
  expect confirmed_layout(saved).places == first.places

  second = planner.plan(confirmed_layout("{saved}booth Late; 1x2; open 1+; 2 from N0")).layout
  expect second.places[..first.places.size] == first.places
}

test "bad input ends with 2 and a message" with scenarios {
  with_tool(() => {
    expect run_command("options x A") == refused("\"x\": no such file or folder")
    expect run_command("options - A", input: [255]) == refused("the file isn't UTF-8")
    expect run_command("options - A", input: "floor") == refused("line 1: this floor has no `end`")
    expect run_command("options strip Zed") == refused("there's no booth named Zed")
    expect run_command("options strip Acme")
      == refused("line 6: Acme is already confirmed at B2:C3")
    expect run_command("options strip Acme --top 0").exit_code == 2
  })
}

test "a confirmed booth that breaks a rule is reported, and never moved" with scenarios {
  (details, reason) = each(
    ("open 1; at D2:F3", "that isn't 2x2"),
    ("open 1; at D1:E2", "that's on an aisle or a column, or outside the hall"),
    ("open 2+; at D2:E3", "that has 1 open side, but it asks for at least 2 open sides"),
    ("open 1; at D2:E3; in food\nzone Food; A1:D3", "that isn't wholly in Food"),
    ("open 1; at D2:E3\nzone Food; E3:H3; reserved", "that uses floor reserved for Food"),
    ("open 1; at C2:D3", "that overlaps Acme"),
    ("open 1; at E2:F3; 2 from Acme", "that's less than 2 from Acme"),
  )
  with_tool(() => {
    expect run_command("options - B", input: "{strip}booth B; 2x2; {details}")
      == refused("line 7: B can't stand where it's confirmed: {reason}")
  })
}
