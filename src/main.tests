// Runs the real main on a simulated machine. The tests are in command_tests/, with a file for each
// command, and one for each subject that several commands share.
import server/scenarios { CommandResult, run_command }
import ./code { Colour }
import ./command_tests/keys { tiny_key }

pub fn with_tiny_key(scene: fn()) { with_key(tiny_key, scene) }

// The scene's commands find this text in a file called "key".
pub fn with_key(text: Str, scene: fn()) {
  scenarios.run(main, autostart: false, files: [("key", text)], scene)
}

// Designs a `three_row_key`.
pub fn design_for(text: Str) -> CommandResult {
  run_command("design red white blue -n 3 --letters '{text}'")
}

// Turns "rrw" into "r r w".
pub fn spaced(rows: Str) -> Text { rows.char_list().map(colour => "{colour}").join(" ") }

// Runs read or repair on these rows, in the colours that `model_key` gives a key.
pub fn run_on(command: Str, rows: [Colour]) -> CommandResult {
  run_command("{command} key", input: rows.map(colour => "{colour}").join(" "))
}
