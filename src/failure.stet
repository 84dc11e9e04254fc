// Why a command stops, and the exit code that it then gives.

pub table Problem | exit_code: u8 {
  impossible      | 1  // The request makes sense, but can't be met.
  bad_input       | 2
  lost_output     | 3
  closed_pipe     | 141
}

pub data Failure { problem: Problem, message: Text }

pub fn impossible(take message: Text) -> Failure { Failure { problem: :impossible, message } }

pub fn bad_input(take message: Text) -> Failure { Failure { problem: :bad_input, message } }
