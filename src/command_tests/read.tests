// Reading a loop in the direction that it was woven. backwards.tests has the other direction.
import server/scenarios { CommandResult, run_command, write_file }
import ../main { spaced, with_key, with_tiny_key }
import ./answers { refusal, unreadable, wrong_check }
import ./keys { checked_hi_ma_key, tiny_key }

test "read takes colours from its arguments or its input" with scenarios {
  with_tiny_key(() => {
    expect run_command("read key r b r r r b b r") == CommandResult { stdout: "o\n" }
    expect run_command("read key", input: "Red, red, red, blue\nblue, blue, red, blue\n")
      == CommandResult { stdout: "h\n" }
  })
}

test "a designed key weaves a message that's read back from every cut" with scenarios {
  with_tiny_key(() => {
    write_file("key", run_command("design red white blue -n 4").stdout)
    rows = run_command("weave key hello world --rows").stdout.words().map(name => copy name)
    expect rows.size == 48
    for at in 0..rows.size {
      expect run_command("read key", input: (rows[at..] + rows[..at]).join(" "))
        == CommandResult { stdout: "HELLO WORLD\n" }
    }
  })
}

test "a pattern may begin with a byte-order mark, as a key may" with scenarios {
  with_tiny_key(() => {
    expect run_command("read key", input: "\u{feff}red red red blue\r\nblue red red blue\r\n")
      == CommandResult { stdout: "o\n" }
  })
}

// The same lines, in each way that an editor may save them.
fn as_saved(text: Str) -> Text {
  lines = text.lines().join(each("\n", "\r\n"))
  "{each("", "\u{feff}")}{lines}{each("", "\r\n", " \n\n")}"
}

test "it makes no difference how an editor saved the key or the pattern" with scenarios {
  (saved_key, pattern) = (as_saved(tiny_key), as_saved("red blue\nblue red red blue\nred red"))
  with_tiny_key(() => {
    write_file("key", saved_key)
    expect run_command("read key", input: pattern) == CommandResult { stdout: "o\n" }
  })
}

test "read says why a pattern isn't a bracelet" with scenarios {
  with_tiny_key(() => {
    expect run_command("read key r r r green") == refusal(2, "green isn't one of the key's colours")
    expect run_command("read key r r r b b")
      == unreadable("each word has 4 rows, but the loop has 5")
    expect run_command("read key", input: "") == unreadable("the start word isn't in this loop")
    expect run_command("read key b b r r r b b b")
      == unreadable("the word that begins at row 7 isn't a letter")
  })
}

test "read leaves out the check word, even after the key has been rearranged" with scenarios {
  lines = checked_hi_ma_key.replace("spare  blue   red ", "Z      blue   red ")
    .lines()
    .map(line => copy line)
  with_key((lines[..1] + lines[1..].reversed()).join("\n"), () => {
    expect run_command("read key r w w r b w w b b r w w r w r r w r r b w")
      == CommandResult { stdout: "HI MA\n" }
  })
}

test "read refuses a loop whose check word doesn't match" with scenarios {
  with_key(checked_hi_ma_key, () => {
    expect run_command("read key w r r b b r w w w b r r") == unreadable(wrong_check)
  })
}

test "whatever stands in the check word's place, the error names it, at any cut" with scenarios {
  var ending = ""
  for _ in 0..each(0..=3) { ending.add(each("r", "w", "b")) }
  rows = "rrwrrbbrw{ending}"
  with_key(
    checked_hi_ma_key,
    () => for at in 0..rows.size {
      answer = run_command("read key", input: spaced(rows[at..] + rows[..at]))
      if ending == "bwb" {
        expect answer == CommandResult { stdout: "HA\n" }
      } else {
        expect answer.exit_code == 1 and answer.stdout == ""
        expect answer.stderr.contains(
          if rows.size % 3 == 0 { wrong_check } else { "the check word's" }
        )
      }
    },
  )
}
