// What `confirm` writes for a plain hall.
import server/scenarios { CommandResult, run_command }
import ../testing/tool { strip, with_tool }

test "confirm adds the new places, and leaves the rest of the file alone" with scenarios {
  ending = each("\n", "\r\n")
  before = "{strip}# Late:\nbooth B;  5x2; open 1\nbooth C; 2x2; open 1\n".replace("\n", ending)
  after = before.replace("5x2; open 1", "5x2; open 1; at D2:H3")
  with_tool(() => {
    expect run_command("confirm -", input: before) == CommandResult { exit_code: 1, stdout: after }
    expect run_command("confirm strip") == CommandResult { stdout: strip }
  })
}

test "confirm puts `at` before a line break that ends the line" with scenarios {
  hall = "floor\n==========\n..........\n..........\nend\n"
  input = hall
    + "booth Acme; 2x2; open 1\u{B}\n"
    + "booth Globex; 2x2; open 1\u{85}\n"
    + "booth Initech; 2x2; open 1\u{2028}\n"
    + "booth Hooli; 2x2; open 1 \u{2029}\r\n"
    + "booth Stark; 2x2; open 1\u{C}\n"
  stdout = hall
    + "booth Acme; 2x2; open 1; at A2:B3\u{B}\n"
    + "booth Globex; 2x2; open 1; at C2:D3\u{85}\n"
    + "booth Initech; 2x2; open 1; at E2:F3\u{2028}\n"
    + "booth Hooli; 2x2; open 1; at G2:H3 \u{2029}\r\n"
    + "booth Stark; 2x2; open 1; at I2:J3\u{C}\n"
  with_tool(() => {
    expect run_command("confirm -", input: input) == CommandResult { stdout }
    expect run_command("plan -", input: stdout).exit_code == 0
  })
}
