import server/scenarios { CommandResult, run_command, write_file }
import ../main { with_key, with_tiny_key }
import ./answers { refusal }
import ./keys { checked_hi_ma_key, commonest_letters_key }

test "weave prints a chart, or just the rows" with scenarios {
  with_tiny_key(() => {
    expect run_command("weave key Oh").stdout
      .starts_with("\"oh\" in 12 rows\n\n 1  ●●●●●●  red   ┐ start\n")
    expect run_command("weave key o --rows")
      == CommandResult { stdout: "red red red blue blue red red blue\n" }
  })
}

test "weave names every letter that the key lacks" with scenarios {
  with_tiny_key(() => {
    expect run_command("weave key Oh no no") == refusal(1, "the key has no word for space n")
    expect run_command("weave key 'o\txhx'") == refusal(1, "the key has no word for U+0009 x")
    write_file("key", commonest_letters_key)
    expect run_command("weave key ZOE") == refusal(1, "the key has no word for Z")
  })
}

test "the chart labels the check word, and counts its rows" with scenarios {
  chart = """
    "HA" in 12 rows

     1  ●●●●●●  red    ┐ start
     2  ●●●●●●  red    │
     3  ○○○○○○  white  ┘
     4  ●●●●●●  red    ┐ H
     5  ●●●●●●  red    │
     6  ◆◆◆◆◆◆  blue   ┘
     7  ◆◆◆◆◆◆  blue   ┐ A
     8  ●●●●●●  red    │
     9  ○○○○○○  white  ┘
    10  ◆◆◆◆◆◆  blue   ┐ check
    11  ○○○○○○  white  │
    12  ◆◆◆◆◆◆  blue   ┘

    Rows of each thread: red 5, white 3, blue 4.
    Work from the top down. For each row, knot its thread across all the others.
    Join the last row to the first. Read the loop in the direction that you wove it.

    """
  with_key(checked_hi_ma_key, () => {
    expect run_command("weave key ha") == CommandResult { stdout: chart }
    expect run_command("weave key '' --rows").stdout == "red red white red red blue\n"
  })
}
