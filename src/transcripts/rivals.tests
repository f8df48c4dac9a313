// What the commands print when booths have to keep apart.
import server/scenarios { CommandResult, run_command }
import ../testing/tool { with_tool }

const niche = """
  smallest 2x2
  floor
  ==============
  .....#..#.....
  .....#..#.....
  end
  booth Acme; 2x2; open 1
  booth Globex; 2x2; open 1; 6 from Acme

  """

test "a booth gives up the best place so that its rival fits too" with scenarios {
  with_tool(() => {
    expect run_command("plan -", input: niche) == CommandResult {
      stdout: """
           A B C D E F G H I J K L M N
        1  = = = = = = = = = = = = = =
        2  2 2 . . . # . . # 1 1 . . .
        3  2 2 . . . # . . # 1 1 . . .

        Each booth's squares show its number.  = aisle  # column  . usable  x scrap

        No.  Exhibitor  Size  Place  Status  Frontage
          1  Acme       2x2   J2:K3  new     2 (north 2)
          2  Globex     2x2   A2:B3  new     2 (north 2)

        Placed 2 of 2 booths.
        Of 24 squares of floor: 8 booked, 16 usable, 0 scrap (no use to a booth of 2x2 or more).

        """,
    }
  })
}

test "a confirmed booth isn't moved for its rival" with scenarios {
  with_tool(() => {
    hall = niche.replace("Acme; 2x2; open 1", "Acme; 2x2; open 1; at G2:H3")
    expect run_command("plan -", input: hall) == CommandResult {
      exit_code: 1,
      stdout: """
           A B C D E F G H I J K L M N
        1  = = = = = = = = = = = = = =
        2  . . . . . # 1 1 # . . . . .
        3  . . . . . # 1 1 # . . . . .

        Each booth's squares show its number.  = aisle  # column  . usable  x scrap

        No.  Exhibitor  Size  Place  Status     Frontage
          1  Acme       2x2   G2:H3  confirmed  2 (north 2)

        Not placed:
          2. Globex (2x2, 1 open side)
            The 8 free places that suit it are too near a rival. It has to be at least 6 from Acme (confirmed).

        Placed 1 of 2 booths.
        Of 24 squares of floor: 4 booked, 20 usable, 0 scrap (no use to a booth of 2x2 or more).

        """,
    }
  })
}

test "confirm has the places that the move gave" with scenarios {
  with_tool(() => {
    stdout = niche.replace("1\nbooth", "1; at J2:K3\nbooth").replace("Acme\n", "Acme; at A2:B3\n")
    expect run_command("confirm -", input: niche) == CommandResult { stdout }
  })
}

test "a reason describes the plan as it is after a move" with scenarios {
  hall = """
    floor
    =============
    ....##.......
    ....##.......
    end
    booth Acme; 3x2; open 1
    booth Globex; 3x2; open 1; 5 from Acme; 7 from Initech
    booth Initech; 2x2; open 1; 7 from Acme
    """
  with_tool(() => {
    expect run_command("plan -", input: hall) == CommandResult {
      exit_code: 1,
      stdout: """
           A B C D E F G H I J K L M
        1  = = = = = = = = = = = = =
        2  1 1 1 x # # . . . . 2 2 2
        3  1 1 1 x # # . . . . 2 2 2

        Each booth's squares show its number.  = aisle  # column  . usable  x scrap

        No.  Exhibitor  Size  Place  Status  Frontage
          1  Acme       3x2   A2:C3  new     3 (north 3)
          2  Globex     3x2   K2:M3  new     3 (north 3)

        Not placed:
          3. Initech (2x2, 1 open side)
            The 3 free places that suit it are too near a rival. It has to be at least 7 from Globex and 7 from Acme.

        Placed 2 of 3 booths.
        Of 22 squares of floor: 12 booked, 8 usable, 2 scrap (no use to a booth of 2x2 or more).

        """,
    }
  })
}

test "booths that have several rivals each all get a place" with scenarios {
  hall = """
    smallest 2x2
    floor
    ==================
    #.....##.........#
    #.....##.........#
    end
    booth Acme; 3x2; open 1
    booth Globex; 2x2; open 1
    booth Initech; 2x2; open 1; 5 from Acme; 1 from Globex
    booth Hooli; 3x2; open 1; 2 from Acme; 6 from Globex; 6 from Initech
    """
  with_tool(() => {
    expect run_command("plan -", input: hall) == CommandResult {
      stdout: """
           A B C D E F G H I J K L M N O P Q R
        1  = = = = = = = = = = = = = = = = = =
        2  # 3 3 x 2 2 # # 1 1 1 . . . 4 4 4 #
        3  # 3 3 x 2 2 # # 1 1 1 . . . 4 4 4 #

        Each booth's squares show its number.  = aisle  # column  . usable  x scrap

        No.  Exhibitor  Size  Place  Status  Frontage
          1  Acme       3x2   I2:K3  new     3 (north 3)
          2  Globex     2x2   E2:F3  new     2 (north 2)
          3  Initech    2x2   B2:C3  new     2 (north 2)
          4  Hooli      3x2   O2:Q3  new     3 (north 3)

        Placed 4 of 4 booths.
        Of 28 squares of floor: 20 booked, 6 usable, 2 scrap (no use to a booth of 2x2 or more).

        """,
    }
  })
}

test "plan says that the places are taken, where options shows the distance" with scenarios {
  hall = """
    floor
    ======
    ......
    ......
    end
    booth Acme; 2x2; open 1; at A2:B3
    booth Globex; 2x2; open 1; 5 from Acme; sponsor
    booth Initech; 4x2; open 1
    """
  with_tool(() => {
    expect run_command("plan -", input: hall) == CommandResult {
      exit_code: 1,
      stdout: """
           A B C D E F
        1  = = = = = =
        2  1 1 3 3 3 3
        3  1 1 3 3 3 3

        Each booth's squares show its number.  = aisle  # column  . usable  x scrap

        No.  Exhibitor  Size  Place  Status     Frontage
          1  Acme       2x2   A2:B3  confirmed  2 (north 2)
          3  Initech    4x2   C2:F3  new        4 (north 4)

        Not placed:
          2. Globex (2x2, 1 open side)
            The 5 places that suit it are taken. The least crowded, A2:B3, is held by Acme (confirmed).

        Placed 2 of 3 booths.
        Of 12 squares of floor: 12 booked, 0 usable, 0 scrap (no use to a booth of 2x2 or more).

        """,
    }

    expect run_command("options - Globex", input: hall) == CommandResult {
      exit_code: 1,
      stdout: """
        Globex has no valid place. The 3 free places that suit it are too near a rival. It has to be at least 5 from Acme (confirmed).

        """,
    }
  })
}
