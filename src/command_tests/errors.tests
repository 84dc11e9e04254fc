// The errors that all the commands share.
import unicode
import server/scenarios { CommandResult, run_command, write_file }
import ../main { with_tiny_key }
import ./answers { refusal }
import ./keys { commonest_letters_key, tiny_key }

test "a key that's missing or spoiled isn't used" with scenarios {
  with_tiny_key(() => {
    expect run_command("weave lost o") == refusal(2, "lost: no such file or folder")
    write_file("key", tiny_key + "x red red blue red\n")
    expect run_command("weave key o") == refusal(
      2,
      "key: line 6: not comma-free: this word appears 1 row into the words of lines 4 and 6",
    )

    write_file("key", commonest_letters_key.replace("blue   white  blue", "red    white  red"))
    expect run_command("weave key TEA --rows") == refusal(
      2,
      "key: line 5: not comma-free: this word appears 1 row into the words of lines 10 and 7",
    )
  })
}

test "an error shows the character that's wrong, even if it's invisible" with scenarios {
  with_tiny_key(() => {
    write_file("key", tiny_key.replace("h  ", "♥  "))
    expect run_command("weave key ♥\u{fe0d}") == refusal(1, "the key has no word for <U+FE0D>")
    expect run_command("read key r r r b\u{200b}")
      == refusal(2, "b<U+200B> isn't one of the key's colours")
    expect run_command("read key r r r\u{a0}b")
      == refusal(2, "r<U+00A0>b isn't one of the key's colours")
  })
}

test "an error about a command or an option shows an invisible character too" with scenarios {
  with_tiny_key(() => {
    expect run_command("design red blue -n 4 --checked\u{200b}")
      == refusal(2, `unknown option "--checked<U+200B>". Did you mean --checked? (see --help)`)
    expect run_command("weave key hi --rows\u{a0}")
      == refusal(2, `unknown option "--rows<U+00A0>". Did you mean --rows? (see --help)`)
    expect run_command("read\u{a0}key r")
      == refusal(2, `unknown command "read<U+00A0>key" (see --help)`)
  })
}

// Every character below U+10000 that looks like a space or like nothing, apart from the controls
// and direction marks that the log escapes for itself.
const unseen_characters = List
  .filled_by(0x10000, number => number)
  .filter_map(number => Char.of(u32(number)))
  .filter(c => c.is_space() or unicode.is_default_ignorable(c))
  .filter(c => c != ' ' and not c.is_unsafe_to_print())

test "no error hides a character, wherever its text came from" with scenarios {
  unseen = unseen_characters[each(0..unseen_characters.size)]
  with_tiny_key(() => {
    write_file("bad-meaning", tiny_key + "x{unseen} red red blue blue\n")
    write_file("bad-colour", tiny_key + "x red red blue{unseen}blue\n")
    var refusals: List<CommandResult> = [
      run_command("design red{unseen}, blue -n 4"),
      run_command("weave key{unseen} o"),
      run_command("weave bad-meaning o"),
      run_command("weave bad-colour o"),
      run_command("read key", input: "r{unseen}r r b"),
    ]

    woven = run_command("weave key o{unseen}")
    match unseen {
      '\u{fe0e}' | '\u{fe0f}' => expect woven == run_command("weave key o")
      '\u{2000}' => expect woven == refusal(1, "the key has no word for U+2002")  // That's its NFC.
      '\u{2001}' => expect woven == refusal(1, "the key has no word for U+2003")
      else => refusals.push(woven)
    }

    for refused in refusals {
      expect not refused.stderr.contains("{unseen}")
      expect refused.stderr.contains("U+{Int(unseen).hex(4).upper_ascii()}")
    }
  })
}

test "no error hides a character, whichever argument it's in" with scenarios {
  unseen = each('\u{a0}', '\u{ad}', '\u{200b}', '\u{3000}', '\u{3164}', '\u{feff}', '\u{e0100}')
  line = each(
    "design a b -n 3 --letters x --budget=9 --checked",
    "weave key o --rows",
    "read key r r r b",
    "repair key r r b",
    "help weave",
    "-h",
  )
  with_tiny_key(
    () => for at in 0..=line.size {
      stderr = run_command("{line[..at]}{unseen}{line[at..]}").stderr
      expect not stderr.contains("{unseen}")
      if stderr.starts_with("bracelet: unknown") {
        expect stderr.contains("<U+{Int(unseen).hex(4).upper_ascii()}>")
      }
    }
  )
}
