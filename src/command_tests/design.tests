import server/scenarios { CommandResult, run_command, write_file }
import ../main { design_for, with_tiny_key }
import ./answers { refusal }
import ./keys { commonest_letters_key, hi_ma_key, key_text, tiny_key }

const every_family = "This is the largest possible: it has a word from every family of rotations."

const needs_quotes = "there are colours both before and after --letters TEXT: put the text in quotes if it has spaces, and keep the colours together"

test "design prints a key, and says what it found on standard error" with scenarios {
  with_tiny_key(() => {
    expect run_command("design red blue -n 4 --letters oho")
      == CommandResult { stdout: tiny_key, stderr: "Found 3 words in 3 choices.\n{every_family}\n" }
    expect run_command("design a b c d -n 3").stderr.ends_with(
      "There's no room for B J K P Q V X Z. Add colours or rows, or choose with --letters.\n"
    )
  })
}

test "design only says largest when it has shown that" with scenarios {
  with_tiny_key(() => {
    expect run_command("design a b c d -n 2").stderr
      .contains("\nThis is the largest possible: the search ruled out every larger code.\n")
    expect run_command("design a b c d -n 4 --budget 30").stderr
      == "Found 30 words in 30 choices.\nThe budget ran out. A larger code may exist, with at most 60 words.\n"
  })
}

test "each verdict comes with its key" with scenarios {
  with_tiny_key(() => {
    expect run_command("design red white blue -n 3") == CommandResult {
      stdout: commonest_letters_key,
      stderr: "Found 8 words in 8 choices.\n{every_family}\nThere's no room for B C D F G H J K L M P Q R S U V W X Y Z. Add colours or rows, or choose with --letters.\n",
    }

    expect run_command("design red white blue gold -n 2 --letters LOVE") == CommandResult {
      stdout: key_text("red white blue gold", "rw rb rg wb wg", "LOVE"),
      stderr: "Found 5 words in 242 choices.\nThis is the largest possible: the search ruled out every larger code.\n",
    }

    expect run_command("design red white blue gold -n 4 --budget 6 --letters HI") == CommandResult {
      stdout: key_text("red white blue gold", "rrrw rrrb rrrg wrrw brrw grrw", "HI"),
      stderr: "Found 6 words in 6 choices.\nThe budget ran out. A larger code may exist, with at most 60 words.\n",
    }
  })
}

test "design refuses what it can't do" with scenarios {
  with_tiny_key(() => {
    expect run_command("design red -n 3")
      == refusal(2, "at least two colours are needed, with spaces between them")
    expect run_command("design a b -n 23")
      == refusal(2, "there are over 4,194,304 possible words: use fewer colours or fewer rows")
    expect run_command("design a b -n 3 --letters x\u{200b}")
      == refusal(2, "U+200B can't be a letter, since it can't be printed")
    expect run_command("design a b -n 0").exit_code == 2
    expect run_command("design a b -n 3 --budget 0").exit_code == 2
    expect run_command("design a b -n 3 --letters xy") == CommandResult {
      exit_code: 1,
      stderr: "Found 2 words in 2 choices.\n{every_family}\nbracelet: the letters and the start need 3 words, but the code has 2\n",
    }
  })
}

test "design --checked adds a line to the key, if there's a word to check with" with scenarios {
  stdout = """
    colours red white blue
    checked

    start  red    red    white
    H      red    red    blue
    I      white  red    white
    space  white  red    blue
    M      white  white  blue
    A      blue   red    white
    spare  blue   red    blue
    spare  blue   white  blue

    """
  with_tiny_key(() => {
    designed = run_command("design red white blue -n 3 --checked --letters 'HI MA'")
    expect designed == CommandResult { ..design_for("HI MA"), stdout }
    expect run_command("design red blue -n 2 --checked") == CommandResult {
      exit_code: 1,
      stderr: "Found 1 word in 1 choice.\n{every_family}\nbracelet: a checked key needs a word besides the start\n",
    }

    write_file("key", run_command("design red blue -n 2").stdout + "checked\n")
    expect run_command("read key r b")
      == refusal(2, "key: a checked key needs a word besides the start")
  })
}

test "design doesn't take the rest of an unquoted text for colours" with scenarios {
  with_tiny_key(() => {
    expect run_command("design red white blue -n 4 --letters MEET AT TEN")
      == refusal(2, needs_quotes)
    expect run_command("design --letters 'HI MA' red white -n 3 blue").stdout == hi_ma_key
  })
}

test "design's arguments may be in any order that doesn't put --letters among the colours"
    with scenarios {
  var arguments: List<Text> = ["red", "white", "blue"]
  place = each(0..=3)
  arguments.insert(place, each("--letters HI", "--letters=HI"))
  arguments.insert(each(0..=4), each("-n 3", "--length=3"))
  arguments.insert(each(0..=5), "--checked")
  with_tiny_key(() => {
    expect run_command("design {arguments.join(" ")}")
      == if place is 0 | 3 {
        run_command("design red white blue -n 3 --checked --letters HI")
      } else {
        refusal(2, needs_quotes)
      }
  })
}

test "the last --letters counts, and what follows -- is a colour" with scenarios {
  with_tiny_key(() => {
    expect run_command("design --letters X red white blue -n 3 --letters HI") == design_for("HI")
    expect run_command("design red --letters X white blue -n 3 --letters HI")
      == refusal(2, needs_quotes)
    expect run_command("design red white -n 3 --letters HI -- blue") == refusal(2, needs_quotes)
    expect run_command("design red -n 3 -- --letters blue").stdout
      .starts_with("colours red --letters blue\n")
  })
}

test "design's help gives its options" with scenarios {
  stdout = """
    usage: bracelet design [options] [COLOUR...]
    search for a large code, and print its key
      -n, --length ROWS  the number of rows in each word (at least 1) (required)
      --letters TEXT     give words to the characters of this text, and no others
      --budget CHOICES   the most choices that the search may try (at least 1) (20000000 by default)
      --checked          end each bracelet with a word that catches a wrong row
      -h, --help

    """
  with_tiny_key(() => {
    expect run_command("design --help") == CommandResult { stdout }
  })
}
