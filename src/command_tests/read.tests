// Reading a loop in the direction that it was woven. backwards.tests has the other direction.
import server/scenarios { CommandResult, run_command, write_file }
import ../main { spaced, with_key, with_tiny_key }
import ./answers { refusal, unreadable, wrong_check }
import ./keys { checked_hi_ma_key, checked_txt, key_text, tiny_key }

test "read takes colours from its arguments or its input" with scenarios {
  with_tiny_key(() => {
    expect run_command("read key r b r r r b b r") == CommandResult { stdout: "o\n" }
    expect run_command("read key", input: "Red, red, red, blue\nblue, blue, red, blue\n")
      == CommandResult { stdout: "h\n" }
  })
}

test "a designed key weaves a message that's read back from every cut" with scenarios {
  with_tiny_key(() => {
    write_file("key", run_command("design red white blue -n 4").stdout)
    rows = run_command("weave key hello world --rows").stdout.words().map(name => copy name)
    expect rows.size == 48
    for at in 0..rows.size {
      expect run_command("read key", input: (rows[at..] + rows[..at]).join(" "))
        == CommandResult { stdout: "HELLO WORLD\n" }
    }
  })
}

test "a pattern may begin with a byte-order mark, as a key may" with scenarios {
  with_tiny_key(() => {
    expect run_command("read key", input: "\u{feff}red red red blue\r\nblue red red blue\r\n")
      == CommandResult { stdout: "o\n" }
  })
}

// The same lines, in each way that an editor may save them.
fn as_saved(text: Str) -> Text {
  lines = text.lines().join(each("\n", "\r\n"))
  "{each("", "\u{feff}")}{lines}{each("", "\r\n", " \n\n")}"
}

test "it makes no difference how an editor saved the key or the pattern" with scenarios {
  (saved_key, pattern) = (as_saved(tiny_key), as_saved("red blue\nblue red red blue\nred red"))
  with_tiny_key(() => {
    write_file("key", saved_key)
    expect run_command("read key", input: pattern) == CommandResult { stdout: "o\n" }
  })
}

test "a short name has to fit just one colour" with scenarios {
  with_key("colours red blue black\n\nstart red red blue\nA red red black\n", () => {
    expect run_command("read key r r bl")
      == refusal(2, "bl could be more than one of the key's colours")
  })
}

test "read says why a pattern isn't a bracelet" with scenarios {
  with_tiny_key(() => {
    expect run_command("read key r r r green") == refusal(2, "green isn't one of the key's colours")
    expect run_command("read key r r r b b")
      == unreadable("each word has 4 rows, but the loop has 5")
    expect run_command("read key", input: "") == unreadable("the start word isn't in this loop")
    expect run_command("read key b b r r r b b b")
      == unreadable("the word that begins at row 7 isn't a letter")
  })
}

test "read leaves out the check word, even after the key has been rearranged" with scenarios {
  lines = checked_hi_ma_key.replace("spare  blue   red ", "Z      blue   red ")
    .lines()
    .map(line => copy line)
  with_key((lines[..1] + lines[1..].reversed()).join("\n"), () => {
    expect run_command("read key r w w r b w w b b r w w r w r r w r r b w")
      == CommandResult { stdout: "HI MA\n" }
  })
}

test "read refuses a loop whose check word doesn't match" with scenarios {
  with_key(checked_hi_ma_key, () => {
    expect run_command("read key w r r b b r w w w b r r") == unreadable(wrong_check)
  })
}

test "whatever stands in the check word's place, the error names it, at any cut" with scenarios {
  var ending = ""
  for _ in 0..each(0..=3) { ending.add(each("r", "w", "b")) }
  rows = "rrwrrbbrw{ending}"
  with_key(
    checked_hi_ma_key,
    () => for at in 0..rows.size {
      answer = run_command("read key", input: spaced(rows[at..] + rows[..at]))
      if ending == "bwb" {
        expect answer == CommandResult { stdout: "HA\n" }
      } else {
        expect answer.exit_code == 1 and answer.stdout == ""
        expect answer.stderr.contains(
          if rows.size % 3 == 0 { wrong_check } else { "the check word's" }
        )
      }
    },
  )
}

// README.md warns of the slips below, which a check word doesn't catch.

test "a check word doesn't count the letter whose word is last in dictionary order" with scenarios {
  words =
    "rrrw rrrb wrrw wrrb wwrw wwrb wbrb brrw brrb brwr brww brwb bwrw bwrb bwww bwwb bbrb bbwb"
  text = key_text("red white blue", words, " ACDEFHILMNORSTUW", is_checked: true)
  with_key(text, () => {
    expect run_command("design red white blue -n 4 --checked").stdout == text
    expect run_command("read key r r r w b r w b b w r w b b w b b r r w")
      == CommandResult { stdout: "NOW\n" }
    expect run_command("read key r r r w b r w b b w r w b r r w")
      == CommandResult { stdout: "NO\n" }
  })
}

test "a check word misses swapped letters" with scenarios {
  with_key(checked_txt, () => {
    expect run_command("read key r r r g r w b r r w w g w w b r")
      == CommandResult { stdout: "IH\n" }
  })
}

test "a checked key that has lost a line still loads" with scenarios {
  with_key(checked_txt, () => {
    best_friends = run_command("weave key best friends --rows").stdout
    hi = run_command("weave key hi --rows").stdout
    lines = checked_txt.lines()
    write_file("key", lines[..lines.size - 1].join("\n"))
    expect run_command("read key", input: best_friends) == unreadable(wrong_check)
    write_file("key", checked_txt.replace("checked\n", ""))
    expect run_command("read key", input: hi) == CommandResult { stdout: "HIS\n" }
  })
}
