// Loops that read in reverse: which are turned round, which are refused, and the warnings.
import server/scenarios { CommandResult, run_command, write_file }
import ../alphabet { text_of }
import ../main { run_on, spaced, with_key, with_tiny_key }
import ../plain { words_of }
import ../reference/repairs as reference { PlainKey }
import ./answers { ambiguous, doubt, turned_round, unreadable, warning, wrong_check }
import ./keys { checked_hi_ma_key, checked_xyz_key, hi_ma_key, key_text, model_key, ten_txt }

test "read turns round a loop that was typed backwards, and says so" with scenarios {
  with_tiny_key(() => {
    expect run_command("read key b r b b b r r r") == turned_round("h")

    write_file("key", run_command("design red white blue gold -n 4").stdout)
    input = spaced("wrgbrwrwwrgwrrwbwwrbwwgrwrwbrrgrrrrbwwrrwrgbbrgrwrrb")
    expect run_command("read key", input: "{input}\n") == turned_round("BEST FRIENDS")
  })
}

test "a loop is turned round at any cut, checked or not, from arguments or input" with scenarios {
  (text, rows) =
    each((hi_ma_key, "wrbbwwbrwwrwbrrwrr"), (copy checked_hi_ma_key, "rrwrwwrbbwwbrwwrwbrrw"))
  with_key(
    text,
    () => for at in 0..rows.size {
      typed = spaced(rows[at..] + rows[..at])
      expect run_command("read key {typed}") == turned_round("HI MA")
      expect run_command("read key", input: typed) == turned_round("HI MA")
    },
  )
}

test "if a loop reads neither way, the error is about the rows as they were typed" with scenarios {
  with_key(checked_hi_ma_key, () => {
    expect run_command("read key w r w w r b b w w b r b w r w b r r w r r")
      == unreadable("the word that begins at row 20 isn't a letter")
  })
}

test "a loop that reads both ways isn't turned round" with scenarios {
  with_tiny_key(() => {
    write_file("key", run_command("design red white blue gold -n 3 --letters BFF").stdout)
    expect run_command("read key b r r b r r g r r w r r")
      == CommandResult { stdout: "BBF\n", stderr: warning("FBB") }
  })
}

test "weave and read warn of a loop that says something else the other way round" with scenarios {
  with_key(key_text("red white blue gold", "rrw rrb rrg", "BF"), () => {
    expect run_command("weave key BFF --rows") == CommandResult {
      stdout: "red red white red red blue red red gold red red gold\n",
      stderr: warning("FFB"),
    }

    expect run_command("read key red red blue red red white red red gold red red gold")
      == CommandResult { stdout: "FFB\n", stderr: warning("BFF") }
  })
}

// In these codes a colour is one character. The first word is the start, and then come X, Y and Z.
// Reads a loop by trying every cut, with none of the program's code.
fn plain_reading(words: [Str], rows: Str) -> Text? {
  for at in 0..rows.size {
    turned = rows[at..] + rows[..at]
    var meanings = ""
    for chunk in turned.bytes.chunks(words[0].size) {
      index = words.find_where(word => word.bytes == chunk)
      meanings.add(if index is some(found) { "^XYZ"[found..found + 1] } else { "?" })
    }

    if meanings.strip_prefix("^") is some(message)
        and not message.has('^')
        and not message.has('?') {
      return message
    }
  }

  none
}

test "there's a warning exactly when the other direction gives a different message" with scenarios {
  // Backwards, their loops are always messages, are now and then, or have no start.
  words = each("a b c d", "aab aac aad bab", "ab cb ca da", "abc abd bbc bbd").words().list()
  size = each(0..=3)
  var message = "", rows = copy words[0]
  for _ in 0..size {
    letter = each(0..3)
    message.add("XYZ"[letter..letter + 1])
    rows.add(words[letter + 1])
  }

  other = plain_reading(words, text_of(rows.char_list().reversed()))
  stderr = if other is some(text) and text != message { warning(text) } else { "" }
  with_key(key_text("a b c d", words.join(" "), "XYZ"), () => {
    expect run_command("weave key '{message}' --rows")
      == CommandResult { stdout: "{spaced(rows)}\n", stderr }

    // It's the woven letters that are compared, and not the text that was typed.
    charted = run_command("weave key '{message.lower_ascii()}\u{fe0f}'")
    expect charted.exit_code == 0 and charted.stderr == stderr
    for at in 0..rows.size {
      expect run_command("read key", input: spaced(rows[at..] + rows[..at]))
        == CommandResult { stdout: "{message}\n", stderr }
    }
  })
}

// Backwards, each of these loops is the start and then letters.
test "the other direction needs a right check word too" with scenarios {
  with_key(checked_xyz_key, () => {
    expect run_command("read key a b c") == CommandResult { stdout: "X\n", stderr: doubt }
    expect run_command("weave key X --rows") == CommandResult { stdout: "a b c\n" }
    expect run_command("read key a b c d b")
      == CommandResult { stdout: "XYZ\n", stderr: warning("XZY") }
    expect run_command("weave key XYZ --rows").stderr == warning("XZY")

    // This is X backwards, but it's also Y or Z with one wrong row.
    expect run_command("read key a c b") == ambiguous(wrong_check)
    expect run_command("read key a b b") == unreadable(wrong_check)
  })
}

test "a checked bracelet with one wrong row is refused, even if it reads in reverse"
    with scenarios {
  woven = "rrwrrbwwbwwbwwbrrbrrb"
  rows = "{woven[..12]}r{woven[13..]}"
  with_key(checked_hi_ma_key, () => {
    expect run_command("read key", input: spaced(woven))
      == CommandResult { stdout: "HMMMH\n", stderr: doubt }
    for at in 0..rows.size {
      refused = run_command("read key", input: spaced(rows[at..] + rows[..at]))
      row = (12 - at).floor_mod(rows.size) + 1
      reason = "the word that begins at row {row} isn't a letter"
      expect refused == ambiguous(reason)
    }

    expect run_command("read key", input: spaced(text_of(rows.char_list().reversed())))
      == CommandResult { stdout: "HHH M\n", stderr: doubt }
  })
}

// This is LEO with row 3 wrong, which is also DPF backwards.
test "a wrong row that makes a bracelet in reverse isn't read without a warning" with scenarios {
  with_key(ten_txt, () => {
    expect run_command("read key g w p m t w m c g r")
      == CommandResult { stdout: "DPF\n", stderr: doubt }
    expect run_command("read key r g c m w t m p w g")
      == ambiguous("the word that begins at row 3 isn't a letter")
    expect run_command("repair key g w p m t w m c g r") == CommandResult {
      stdout: "Nothing to repair: \"DPF\"\nChange row 8 to blue, and read it backwards: \"LEO\"\n",
    }

    expect run_command("weave key DPF --rows")
      == CommandResult { stdout: "red gold white pink mint teal white mint cyan gold\n" }
  })
}

test "with a checked key, a wrong row is refused or warned of, whichever way it's typed"
    with scenarios {
  // With such short words, a wrong row often makes a bracelet in reverse.
  (colours, text) = each((4, "10 20 12 30 32"), (4, "1 2 0 3"))
  model = PlainKey { colours, words: words_of(text), letters: "XYZ".char_list(), is_checked: true }
  message = List.filled_by(each(0..=3), _ => model.letters[each(0..3)])
  woven = model.weave(message)
  with_key(
    model_key(model),
    () => for row in 0..woven.size {
      for shift in 1..colours {
        var rows = copy woven
        rows[row] = (rows[row] + shift) % colours
        for typed in [copy rows, rows.reversed()] {
          answer = run_on("read", typed)
          expect answer.stdout == "" or answer.stderr == doubt
          expect answer.stderr.contains("; try the repair command")
          expect run_on("repair", typed).stdout.contains(": \"{text_of(message)}\"\n")
        }
      }
    },
  )
}
