// What the commands say, for the tests that expect it.
import server/scenarios { CommandResult }

pub fn refusal(exit_code: u8, message: Str) -> CommandResult {
  CommandResult { exit_code, stderr: "bracelet: {message}\n" }
}

pub fn unreadable(reason: Str) -> CommandResult { refusal(1, "{reason}; try the repair command") }

pub const wrong_check = "the check word is missing, or doesn't match the letters"

pub fn ambiguous(reason: Str) -> CommandResult {
  unreadable("{reason}; a row may be wrong, or the loop may be backwards")
}

pub fn turned_round(message: Str) -> CommandResult {
  CommandResult {
    stdout: "{message}\n",
    stderr: "This loop was typed backwards, so it was read in the other direction.\n",
  }
}

pub fn warning(other: Str) -> Text { "Read in the other direction, this loop says \"{other}\".\n" }

pub const doubt =
  "This could also be a bracelet with one wrong row, typed backwards; try the repair command.\n"
