// The example that README.md begins with.
import server/scenarios { run_command }
import ../testing/tool { with_tool }

const readme: Str = embed "../../README.md"
const small_hall: Str = embed "../../examples/small.hall"

test "README.md shows its first hall and that hall's plan as they are" with scenarios {
  expect readme.contains("```\n{small_hall}```")
  with_tool(() => {
    expect readme.contains("```\n{run_command("plan -", input: small_hall).stdout}```")
  })
}
