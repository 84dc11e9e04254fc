import random
import server/scenarios { CommandResult, run_command, write_file }
import ../alphabet { text_of }
import ../code { Colour }
import ../main { run_on, with_key, with_tiny_key }
import ../samples { drawn_key, with_drawn_slip }
import ./answers { refusal, warning }
import ./keys {
  checked_hi_ma_key, checked_txt, checked_xyz_key, commonest_letters_key, first_three_letters,
  hi_ma_key, key_text, model_key, three_row_key, xyz_key,
}

fn no_repair(tried: Str) -> CommandResult {
  refusal(1, "changing, taking out or adding one row can't make this loop read in {tried}")
}

test "repair lists the first way to get each message" with scenarios {
  with_key(checked_hi_ma_key, () => {
    expect run_command("repair key white red red blue blue red white white white blue red red")
      == CommandResult { stdout: "Change row 5 to white: \"HI\"\nChange row 8 to blue: \"HA\"\n" }

    input = "r, b, w, r, w, w, r, b, w, w, w, b, b, r, w, w, r, w, r, r, w, r\n"
    expect run_command("repair key", input: input)
      == CommandResult { stdout: "Take out row 9: \"HI MA\"\n" }

    write_file("key", hi_ma_key)
    stdout = """
      Add white before row 3: " I"
      Add red before row 4: "HI"
      Add white before row 1, and read it backwards: "IA"
      Add blue before row 8, and read it backwards: "AA"

      """
    expect run_command("repair key red red white red blue white red white")
      == CommandResult { stdout }
  })
}

test "a row that's missing after the last is before row 1, even if there's no other"
    with scenarios {
  with_key(checked_hi_ma_key, () => {
    expect run_command("repair key r r w r r")
      == CommandResult { stdout: "Add blue before row 1: \"\"\n" }
    write_file("key", key_text("red blue", "b", ""))
    expect run_command("repair key", input: "")
      == CommandResult { stdout: "Add blue before row 1: \"\"\n" }
  })
}

test "repair escapes nothing in a message" with scenarios {
  letters = "\"\\\u{fe0f}"
  with_key(three_row_key(letters), () => {
    expect run_command("repair key", input: first_three_letters).stdout
      == "Nothing to repair: \"{letters}\"\n"
    expect run_command("repair key", input: "red {first_three_letters}").stdout
      == "Take out row 1: \"{letters}\"\n"
  })
}

test "repair refuses bad input as read does" with scenarios {
  arguments = each("key r green", "lost r b")
  with_tiny_key(() => {
    refused = run_command("repair {arguments}")
    expect refused.exit_code == 2 and refused == run_command("read {arguments}")
  })
}

test "repair says so if neither direction has a repair" with scenarios {
  with_key(commonest_letters_key, () => {
    expect run_command("repair key blue blue blue blue blue blue") == no_repair("either direction")
  })
}

test "repair finds a slip in a loop that was typed backwards" with scenarios {
  with_key(checked_txt, () => {
    expect run_command("repair key g b w r r r w r g r w b g r r r") == CommandResult {
      stdout: "Change row 2 to red: \"DE\"\nChange row 12 to red, and read it backwards: \"ED\"\n",
    }

    write_file("key", checked_hi_ma_key)
    expect run_command("repair key w r w w r b b w w b w w r w b r r w r r")
      == CommandResult { stdout: "Add red before row 11, and read it backwards: \"HI MA\"\n" }
  })
}

test "repair warns of a loop that reads in reverse, whatever else it finds" with scenarios {
  with_key(checked_hi_ma_key, () => {
    expect run_command("repair key w r w w r b b w w b r w w r w b r r w r r") == CommandResult {
      exit_code: 1,
      stderr: warning("HI MA") + no_repair("this direction").stderr,
    }

    expect run_command("repair key b b b b b b") == no_repair("either direction")

    write_file("key", checked_xyz_key)
    expect run_command("repair key a b") == CommandResult { stdout: "Nothing to repair: \"\"\n" }
    expect run_command("repair key a b c d b")
      == CommandResult { stdout: "Nothing to repair: \"XYZ\"\n", stderr: warning("XZY") }

    stdout = """
      Add b before row 1: "YX"
      Change row 2 to d: "Z"
      Take out row 2: ""
      Add b before row 2: "XY"
      Change row 3 to d: "Y"

      """
    expect run_command("repair key a c b") == CommandResult { stdout, stderr: warning("X") }
  })
}

test "a loop that reads in reverse gets no backward repairs" with scenarios {
  with_key(hi_ma_key, () => {
    expect run_command("repair key w r b b w w b r w w r w b r r w r r") == CommandResult {
      exit_code: 1,
      stderr: warning("HI MA") + no_repair("this direction").stderr,
    }
  })
}

test "repair lists every kind of backward repair for a loop that read warns of" with scenarios {
  stdout = """
    Nothing to repair: "X"
    Add b before row 1, and read it backwards: "XY"
    Change row 2 to d, and read it backwards: "Y"
    Add b before row 2, and read it backwards: "YX"
    Change row 3 to d, and read it backwards: "Z"
    Take out row 3, and read it backwards: ""

    """
  with_key(checked_xyz_key, () => {
    expect run_command("repair key a b c") == CommandResult { stdout }

    // A key that isn't checked has no such warning.
    write_file("key", xyz_key)
    expect run_command("read key a b") == CommandResult { stdout: "X\n" }
    expect run_command("repair key a b") == CommandResult { stdout: "Nothing to repair: \"X\"\n" }
  })
}

// Does what a line from repair says, as a knotter would, and returns the rows to read.
fn followed(advice: Str, typed: [Colour]) -> List<Colour> {
  (step, reversal) = advice.cut(',')
  var rows = copy typed
  match step.words().list() {
    ["Change", "row", row, "to", colour] => rows[number_in(row) - 1] = number_in(colour)
    ["Take", "out", "row", row] => _ = rows.remove(number_in(row) - 1)
    ["Add", colour, "before", "row", row] => rows.insert(number_in(row) - 1, number_in(colour))
    else => panic("it's not an instruction")
  }

  if reversal == " and read it backwards" { rows.reversed() } else { rows }
}

fn number_in(word: Str) -> Size { word.to_int() else panic("it has no number") }

test "whichever way a slip is typed, repair lists my message, and all its advice works" (seed: u32)
    with scenarios {
  var rng = random.new(seed)
  model = drawn_key(edit rng)
  with_key(
    model_key(model),
    () => for _ in 0..10 {
      message = List.filled_by(rng.below(5), _ => model.letters[rng.below(model.letters.size)])
      rows = with_drawn_slip(model.weave(message), model.colours, edit rng)
      if model.read(rows) is not none or model.read(rows.reversed()) is not none { continue }

      for typed in [copy rows, rows.reversed()] {
        listed = run_on("repair", typed)
        expect listed.exit_code == 0 and listed.stdout.contains(": \"{text_of(message)}\"\n")
        for line in listed.stdout.lines() {
          (advice, quoted) = line.cut(':')
          said = model.read(followed(advice, typed)) else panic("the advice makes no bracelet")
          expect quoted == " \"{text_of(said)}\""
        }
      }
    },
  )
}
