// Which letters `design --letters` and `weave` take a text to have.
import unicode
import server/scenarios { CommandResult, run_command, write_file }
import ../alphabet { text_of }
import ../main { design_for, with_key, with_tiny_key }
import ./answers { refusal }
import ./keys { first_three_letters, three_row_key }

// Up to seven of these characters, which is as many as `three_row_key` has words for.
fn drawn_text(characters: Str, picks: [u8]) -> Text {
  choices = characters.char_list()
  text_of(picks.first_items(7).map(pick => choices[Int(pick) % choices.size]))
}

test "an emoji picker's heart is one letter" with scenarios {
  with_key(three_row_key("I♥U"), () => {
    expect run_command("weave key I♥\u{fe0f}U --rows")
      == CommandResult { stdout: first_three_letters }
    expect design_for("I♥\u{fe0f}U").stdout == three_row_key("I♥U")
  })
}

test "selectors make no difference, wherever they are in a text" (picks: List<u8>) with scenarios {
  typed = drawn_text("\u{fe0f}♥\u{fe0e}Ii1☺", picks)
  bare = typed.replace("\u{fe0e}", "").replace("\u{fe0f}", "")
  with_key(three_row_key("I♥1"), () => {
    expect run_command("weave key '{typed}'") == run_command("weave key '{bare}'")
    expect design_for(typed) == design_for(bare)
  })
}

test "a letter that's pasted with a separate accent is one letter" with scenarios {
  with_key(three_row_key("ZO\u{cb}"), () => {
    expect run_command("weave key zoe\u{308} --rows")
      == CommandResult { stdout: first_three_letters }
    expect run_command("weave key zo\u{308}e\u{308}")
      == refusal(1, "the key has no word for \u{f6}")
    expect design_for("ZOE\u{308}♥\u{fe0f}").stdout == three_row_key("ZO\u{cb}♥")

    // A selector doesn't keep an accent from its letter, but no one character is a Q with this one.
    expect design_for("E\u{fe0f}\u{308}Q\u{308}").stdout == three_row_key("\u{cb}Q\u{308}")
  })
}

test "design spends no word on an invisible letter" with scenarios {
  with_tiny_key(() => {
    expect design_for("A\u{3164}B") == refusal(2, "U+3164 can't be a letter, since it's invisible")
    expect design_for("\t\u{3164}") == design_for("\u{3164}")
    expect design_for("A\tB") == refusal(2, "U+0009 can't be a letter, since it can't be printed")
  })
}

test "design refuses every other invisible character by its number" with scenarios {
  ignorable = List
    .filled_by(0x110000, number => number)
    .filter_map(number => Char.of(u32(number)))
    .filter(c => unicode.is_default_ignorable(c) and c != '\u{fe0e}' and c != '\u{fe0f}')
  with_tiny_key(
    () => for unseen in ignorable {
      refused = design_for("A{unseen}B")
      expect refused.exit_code == 2 and refused.stdout == ""
      expect refused.stderr.starts_with("bracelet: U+{Int(unseen).hex(4).upper_ascii()} can't be")
    }
  )
}

// Keys with such letters have been given away. NFC would change the last two of them.
test "a key keeps its invisible letters and loose accents" (picks: List<u8>) with scenarios {
  letters = "E\u{308}♥\u{fe0f}\u{3164}\u{212b}\u{344}"
  typed = drawn_text(letters, picks)
  with_key(three_row_key(letters), () => {
    write_file("digits", three_row_key("1234567"))
    rows = run_command("weave key '{typed.replace("E", "e")}' --rows").stdout
    expect rows == run_command("weave digits '{drawn_text("1234567", picks)}' --rows").stdout
    expect run_command("read key", input: rows).stdout == "{typed}\n"
  })
}

test "a key that has words for an accent and a selector still uses them" with scenarios {
  with_key(three_row_key("E\u{308}♥\u{fe0f}"), () => {
    expect run_command("weave key E\u{308}♥\u{fe0f} --rows") == CommandResult {
      stdout: "red red white red red blue white red white white red blue white white blue\n",
    }
  })
}
