// Reads the key's file and standard input, and writes standard output and standard error.
import cli
import io
import system
import ./code { Colour }
import ./failure { Failure, Problem, bad_input }
import ./invisible
import ./key { Key }
import ./key_file
import ./palette { Palette }

pub fn load_key(file: cli.File) -> Key {
  text = io.read_text(file.path()) catch e { fail bad_input(e.unquoted()) }
  key_file.parse(text) catch e { fail bad_input("{file.text()}: {e.reason}") }
}

// Reads standard input if the command line gave no colours.
pub fn load_rows(palette: Palette, colours: List<Text>) -> List<Colour> {
  pattern = if colours.is_empty() { read_input() } else { colours.join(" ") }
  palette.parse_rows(pattern) catch e { fail bad_input("{e}") }
}

fn read_input() -> Text {
  input = io.read_stdin() catch e { fail bad_input(e.unquoted()) }
  text = input.utf8() else fail bad_input("the input isn't UTF-8")
  text.trim_prefix("\u{feff}")
}

pub fn print(text: Str) {
  io.with_stdout(add => add(text)) catch e { fail lost(e) }
}

// Writes a notice or a warning. The output could mislead without it, so it's a failure to lose one.
pub fn warn(line: Str) {
  if Stderr.write("{line}\n") is :failed(reason) {
    fail lost(io.Error { path: "standard error", reason })
  }
}

// Writes something on standard error that the output can do without.
pub fn remark(text: Str) { io.print_error(text) }

// Writes an error, with its invisible characters spelled out, and returns its exit code.
pub fn report(failure: Failure) -> u8 {
  if failure.problem is :closed_pipe { return failure.problem.exit_code }
  message = system.unquoted_line(invisible.spelled_out(failure.message))
  io.report(failure.problem.exit_code, "bracelet: {message}")
}

fn lost(e: io.Error) -> Failure {
  problem: Problem = if e.reason is :closed { :closed_pipe } else { :lost_output }
  Failure { problem, message: "the output is incomplete: {e}" }
}
