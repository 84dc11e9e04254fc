import ./code { Code }
import ./palette { Palette }
import ./samples { small_key }

test "the chart brackets each word, and counts each thread's rows" {
  rows: List<Colour> = [0, 0, 1, 1, 0, 1, 1, 0, 2, 0, 0, 2]
  expect draw(small_key(), "B A".char_list(), rows, :plain) == """
    "B A" in 12 rows

     1  ●●●●●●  red    ┐ start
     2  ●●●●●●  red    │
     3  ○○○○○○  white  ┘
     4  ○○○○○○  white  ┐ B
     5  ●●●●●●  red    │
     6  ○○○○○○  white  ┘
     7  ○○○○○○  white  ┐ space
     8  ●●●●●●  red    │
     9  ◆◆◆◆◆◆  blue   ┘
    10  ●●●●●●  red    ┐ A
    11  ●●●●●●  red    │
    12  ◆◆◆◆◆◆  blue   ┘

    Rows of each thread: red 6, white 4, blue 2.
    {instructions}

    """
}

test "a terminal gets the colours that have known names" {
  key = Key.new(Palette.new(["Hot-Pink", "sparkly"]), Code.of([[0], [1]], 1), ['x'])
  lines = draw(key, ['x'], [0, 1], :true_color).lines().map(line => copy line)
  expect lines[2].contains("38;2;255;105;180m●●●●●●") and lines[2].ends_with("  Hot-Pink  ─ start")
  expect lines[3] == "2  ○○○○○○  sparkly   ─ x"
}
