// Runs the real main on a simulated machine, for the tests in command_tests/.
import server/scenarios { CommandResult, write_file }
import ./helpers { file_of }

const demo = embed "../demo/"
pub const valley = "bat.csv dorj.csv tuya.csv"

pub type Few = Int where 1 <= it <= 3

// Runs a test's commands on a machine that has the demo's notes.
pub fn with_tool(scene: fn()) {
  scenarios.run(main, autostart: false, () => {
    for (name, bytes) in demo { write_file(name, bytes) }
    scene()
  })
}

pub fn write_notes(rows: Str) { write_file("n.csv", file_of("{rows}\n").text) }

pub fn printed(text: Str, exit_code: u8 = 0) -> CommandResult {
  CommandResult { exit_code, stdout: "{text}\n" }
}

pub fn refused(message: Str) -> CommandResult {
  CommandResult { exit_code: 2, stderr: "which-ram: {message}\n" }
}
