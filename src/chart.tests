import sim
import ./bracelet
import ./code { Code }
import ./families { Families }
import ./palette { Palette }
import ./samples { small_key }
import ./search

test "the chart brackets each word, and counts each thread's rows" {
  rows: List<Colour> = [0, 0, 1, 1, 0, 1, 1, 0, 2, 0, 0, 2]
  expect draw(small_key(), "B A".char_list(), rows, :plain) == """
    "B A" in 12 rows

     1  ●●●●●●  red    ┐ start
     2  ●●●●●●  red    │
     3  ○○○○○○  white  ┘
     4  ○○○○○○  white  ┐ B
     5  ●●●●●●  red    │
     6  ○○○○○○  white  ┘
     7  ○○○○○○  white  ┐ space
     8  ●●●●●●  red    │
     9  ◆◆◆◆◆◆  blue   ┘
    10  ●●●●●●  red    ┐ A
    11  ●●●●●●  red    │
    12  ◆◆◆◆◆◆  blue   ┘

    Rows of each thread: red 6, white 4, blue 2.
    {instructions}

    """
}

test "a terminal gets the colours that have known names" {
  key = Key.new(Palette.new(["Hot-Pink", "sparkly"]), Code.of([[0], [1]], 1), ['x'])
  lines = draw(key, ['x'], [0, 1], :true_color).lines().map(line => copy line)
  expect lines[2].contains("38;2;255;105;180m●●●●●●") and lines[2].ends_with("  Hot-Pink  ─ start")
  expect lines[3] == "2  ○○○○○○  sparkly   ─ x"
}

// The chart is what gets knotted, and the proof of the round trip doesn't cover it.
test "knotting the chart's rows gives the message, wherever it's cut" (picks: List<u8>, at: u16) {
  (colours, length) = sim.one_of([(12, 1), (10, 2), (4, 3), (3, 4), (2, 7)])
  code = search.find_code(Families.new(colours, length), 100).code
  palette = Palette.new(List.filled_by(colours, colour => "c{colour * colour}"))
  designed = Key.new(palette, code, alphabet.usual_letters(code.words.size), each(false, true))
  message = picks.map(pick => designed.letters[Int(pick) % designed.letters.size])
  chart = draw(designed, message, bracelet.weave(designed, message), :plain)

  var knotted = List<Colour>(), labels = List<Text>()
  for line in chart.split_text("\n\n").list()[1].lines() {
    cells = line.words().list()
    knotted.push(palette.find(cells[2]))
    expect cells[0].to_int() == knotted.size
    if cells.get(4) is some(meaning) { labels.push(meaning) }
  }

  cut = Int(at) % knotted.size
  expect bracelet.read(designed, knotted[cut..] + knotted[..cut]).message == message
  if designed.is_checked { expect labels.pop() == "check" }
  expect labels[0] == "start" and labels[1..] == message.map(letter => label(letter))
}
