// What the commands print for a hall with zones.
import server/scenarios { CommandResult, run_command }
import ../testing/tool { with_tool }

test "plan keeps booths in their zones, and totals each zone" with scenarios {
  hall = """
    smallest 2x2
    floor
    ============
    =..........=
    =..........=
    =..........=
    =..........=
    ============
    end
    zone Food; A4:H6; reserved
    zone Power; F1:L6
    booth Acme; 3x2; open 2
    booth Bakery; 2x2; open 1; in Food; in Power
    booth Cheese; 3x2; open 2; in Food
    booth Globex; 3x2; open 1; in Power
    booth Initech; 2x2; open 2; at J4:K5
    """
  with_tool(() => {
    expect run_command("plan -", input: hall) == CommandResult {
      stdout: """
           A B C D E F G H I J K L
        1  = = = = = = = = = = = =
        2  = 1 1 1 . . 4 4 4 . . =
        3  = 1 1 1 . . 4 4 4 . . =
        4  = 3 3 3 . . 2 2 x 5 5 =
        5  = 3 3 3 . . 2 2 x 5 5 =
        6  = = = = = = = = = = = =

        Each booth's squares show its number.  = aisle  # column  . usable  x scrap

        No.  Exhibitor  Size  Place  Status     Frontage
          1  Acme       3x2   B2:D3  new        5 (north 3, west 2)
          2  Bakery     2x2   G4:H5  new        2 (south 2)
          3  Cheese     3x2   B4:D5  new        5 (south 3, west 2)
          4  Globex     3x2   G2:I3  new        3 (north 3)
          5  Initech    2x2   J4:K5  confirmed  4 (east 2, south 2)

        Placed 5 of 5 booths.
        Of 40 squares of floor: 26 booked, 12 usable, 2 scrap (no use to a booth of 2x2 or more).
        Zone Food (reserved): 14 squares of floor, 10 booked, 4 usable, 0 scrap.
        Zone Power: 24 squares of floor, 14 booked, 8 usable, 2 scrap.

        """,
    }
  })
}

test "a zone's totals have plurals and commas" with scenarios {
  rows = "{".".repeat(1200)}\n".repeat(3)
  zones = "zone All; A1:ATD4\nzone One; A1:A2; reserved\nzone Aisle; A1:B1"
  with_tool(() => {
    hall = "smallest 2x2\nfloor\n{"=".repeat(1200)}\n{rows}end\n{zones}\nbooth A; 600x2; open 1; at WC2:ATD3"
    expect run_command("plan -", input: hall).stdout.lines().last_items(3) == [
      "Zone All: 3,600 squares of floor, 1,200 booked, 1,797 usable, 603 scrap.",
      "Zone One (reserved): 1 square of floor, 0 booked, 0 usable, 1 scrap.",
      "Zone Aisle: 0 squares of floor, 0 booked, 0 usable, 0 scrap.",
    ]
  })
}

test "plan gives the first reason that applies, counting only what the zones allow" with scenarios {
  hall = """
    smallest 2x2
    floor
    =============
    ............=
    ............=
    end
    zone Craft; I1:M3; reserved
    zone Food; A1:D3; reserved
    zone Quiet; C2:F3
    booth Acme; 4x2; open 1; at E2:H3
    booth Globex; 2x2; open 2
    booth Initech; 5x2; open 1
    booth Bakery; 2x2; open 2; in Food
    booth Hooli; 2x2; open 1
    booth Cheese; 2x2; open 4; in Food
    booth Stark; 3x2; open 1; in Quiet
    booth Dairy; 2x2; open 1; in Food; 2 from Acme
    booth Eggs; 2x2; open 1; in Food; 1 from Acme
    """
  with_tool(() => {
    expect run_command("plan -", input: hall) == CommandResult {
      exit_code: 1,
      stdout: """
           A B C D E F G H I J K L M
        1  = = = = = = = = = = = = =
        2  8 8 . . 1 1 1 1 . . . . =
        3  8 8 . . 1 1 1 1 . . . . =

        Each booth's squares show its number.  = aisle  # column  . usable  x scrap

        No.  Exhibitor  Size  Place  Status     Frontage
          1  Acme       4x2   E2:H3  confirmed  4 (north 4)
          8  Dairy      2x2   A2:B3  new        2 (north 2)

        Not placed:
          2. Globex (2x2, 2 open sides)
            Every place that suits it uses floor reserved for Craft.
          3. Initech (5x2, 1 open side)
            Every place that suits it uses floor reserved for Craft or Food.
          4. Bakery (2x2, 2 open sides, in Food)
            No place that suits it lies wholly in Food.
          5. Hooli (2x2, 1 open side)
            The 3 places that suit it are taken. The least crowded, E2:F3, is held by Acme (confirmed).
          6. Cheese (2x2, 4 open sides, in Food)
            In this hall, a 2x2 booth can only have 1 or 2 open sides.
          7. Stark (3x2, 1 open side, in Quiet)
            Every place that suits it uses floor reserved for Food.
          9. Eggs (2x2, 1 open side, in Food)
            The only free place that suits it, C2:D3, is too near a rival. It has to be at least 1 from Acme (confirmed).

        Placed 2 of 9 booths.
        Of 24 squares of floor: 12 booked, 12 usable, 0 scrap (no use to a booth of 2x2 or more).
        Zone Craft (reserved): 8 squares of floor, 0 booked, 8 usable, 0 scrap.
        Zone Food (reserved): 8 squares of floor, 4 booked, 4 usable, 0 scrap.
        Zone Quiet: 8 squares of floor, 4 booked, 4 usable, 0 scrap.

        """,
    }
  })
}

test "a reserved zone bars the others, and its edge makes scrap" with scenarios {
  hall = """
    smallest 2x2
    floor
    =========
    .........
    .........
    end
    zone Food; G2:I3; reserved
    booth Acme; 3x2; open 1
    """
  with_tool(() => {
    expect run_command("options - Acme", input: hall) == CommandResult {
      stdout: """
        Acme (3x2, 1 open side) has 4 valid places:

        Rank  Place  Usable left  New scrap  Frontage
           1  A2:C3           12          0  3 (north 3)
           2  D2:F3           12          0  3 (north 3)
           3  B2:D3           10          2  3 (north 3)
           4  C2:E3           10          2  3 (north 3)

        """,
    }
  })
}

test "a booth may span a zone's rectangles, and names each zone once" with scenarios {
  hall = """
    smallest 2x2
    floor
    ==========
    ..........
    ..........
    ..........
    end
    zone Wet Floor; B2:D4; E2:H3
    zone Power; C1:J4
    booth Bakery; 3x2; open 1; in power; in WET FLOOR; in Power
    """
  with_tool(() => {
    expect run_command("options - Bakery", input: hall) == CommandResult {
      stdout: """
        Bakery (3x2, 1 open side, in Wet Floor and Power) has 5 valid places:

        Rank  Place  Usable left  New scrap  Frontage
           1  C2:D4           24          0  2 (north 2)
           2  C2:E3           21          3  3 (north 3)
           3  D2:F3           21          3  3 (north 3)
           4  E2:G3           21          3  3 (north 3)
           5  F2:H3           21          3  3 (north 3)

        """,
    }
  })
}

test "a rival moves within its zone, and confirm keeps the zones as written" with scenarios {
  hall = """
    smallest 2x2
    floor
    =================
    .....#..#........
    .....#..#........
    end
    booth Acme; 2x2; open 1; in East
    booth Globex; 2x2; open 1; 8 from Acme
    booth Bakery; 2x2; open 1; in Food
    zone East; G2:N3
    zone Food; O2:Q3; reserved

    """
  with_tool(() => {
    expect run_command("confirm -", input: hall) == CommandResult {
      stdout: """
        smallest 2x2
        floor
        =================
        .....#..#........
        .....#..#........
        end
        booth Acme; 2x2; open 1; in East; at M2:N3
        booth Globex; 2x2; open 1; 8 from Acme; at A2:B3
        booth Bakery; 2x2; open 1; in Food; at P2:Q3
        zone East; G2:N3
        zone Food; O2:Q3; reserved

        """,
    }
  })
}

test "requests of one size each get the reason for their own sides, zones and rivals"
    with scenarios {
  hall = """
    smallest 2x2
    floor
    ============
    ............
    ............
    end
    zone Food; A2:C3; reserved
    zone Quiet; K2:L3
    booth Acme; 4x2; open 1; at D2:G3
    booth Globex; 3x2; open 1; 9 from Acme
    booth Initech; 3x2; open 1; 3 from Acme
    booth Bakery; 3x2; open 1; in Food
    booth Cheese; 3x2; open 1; in Food
    booth Hooli; 3x2; open 1; in Quiet
    booth Stark; 3x2; open 2
    booth Wayne; 2x3; open 2
    """
  with_tool(() => {
    expect run_command("plan -", input: hall) == CommandResult {
      exit_code: 1,
      stdout: """
           A B C D E F G H I J K L
        1  = = = = = = = = = = = =
        2  4 4 4 1 1 1 1 . . . . .
        3  4 4 4 1 1 1 1 . . . . .

        Each booth's squares show its number.  = aisle  # column  . usable  x scrap

        No.  Exhibitor  Size  Place  Status     Frontage
          1  Acme       4x2   D2:G3  confirmed  4 (north 4)
          4  Bakery     3x2   A2:C3  new        3 (north 3)

        Not placed:
          2. Globex (3x2, 1 open side)
            The 3 free places that suit it are too near a rival. It has to be at least 9 from Acme (confirmed).
          3. Initech (3x2, 1 open side)
            The 3 free places that suit it are too near a rival. It has to be at least 3 from Acme (confirmed).
          5. Cheese (3x2, 1 open side, in Food)
            The only place that suits it, A2:C3, is taken by Bakery.
          6. Hooli (3x2, 1 open side, in Quiet)
            No place that suits it lies wholly in Quiet.
          7. Stark (3x2, 2 open sides)
            In this hall, a 3x2 booth can only have 1 open side.
          8. Wayne (2x3, 2 open sides)
            In this hall, a 2x3 booth can only have 1 open side.

        Placed 2 of 8 booths.
        Of 24 squares of floor: 14 booked, 10 usable, 0 scrap (no use to a booth of 2x2 or more).
        Zone Food (reserved): 6 squares of floor, 6 booked, 0 usable, 0 scrap.
        Zone Quiet: 4 squares of floor, 0 booked, 4 usable, 0 scrap.

        """,
    }
  })
}
