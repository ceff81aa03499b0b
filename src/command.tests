// Helpers for the tests that run the real main on a simulated machine.
import server/scenarios { CommandResult }
import ./main

pub const small_sheet = """
  charity,budget,design,carpentry,juggling
  hours,,3,1,5
  Library,7,2,1,0
  Shelter,3,0,4,0
  """

pub const spring: [u8] = embed "../examples/spring.csv"

// The file in.csv holds the small sheet.
pub fn with_tool(scene: fn()) {
  scenarios.run(main.main, autostart: false, files: [("in.csv", small_sheet)], scene)
}

pub fn failure(exit_code: u8, message: Str) -> CommandResult {
  CommandResult { exit_code, stderr: "volunteer-market: {message}\n" }
}
