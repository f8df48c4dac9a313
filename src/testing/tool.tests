// Runs the real main on a simulated machine.
import server/scenarios { CommandResult }
import ../main

// The machine has this hall in a file named strip.
pub const strip = """
  floor
  ========
  =.......
  =.......
  end
  booth Acme; 2x2; open 2; at B2:C3

  """

pub fn with_tool(scene: fn()) {
  scenarios.run(main.main, autostart: false, files: [("strip", strip)], scene)
}

pub fn refused(message: Str) -> CommandResult {
  CommandResult { exit_code: 2, stderr: "booths: {message}\n" }
}
