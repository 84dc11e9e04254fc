// The knotting chart, with a line for each row of the bracelet.
import colors
import unicode
import extra/tui
import ./alphabet { label, text_of }
import ./code { Colour }
import ./key { Key }

// Each thread has a shape as well as a colour, so that the chart can be followed on paper.
const shapes = "●○◆◇■□▲△".char_list()
const knots_drawn = 6

const instructions = """
  Work from the top down. For each row, knot its thread across all the others.
  Join the last row to the first. Read the loop in the direction that you wove it.
  """

// The rows are the woven message.
pub fn draw(key: Key, message: [Char], rows: [Colour], support: colors.ColorSupport) -> Text {
  require rows.size == (message.size + 1 + key.check_count()) * key.code.length

  length = key.code.length
  names = key.palette.names
  name_width = names.map(name => unicode.display_width(name)).max() else panic("there are colours")
  threads = List.filled_by(names.size, colour => thread(names[colour], colour, name_width, support))
  number_width = "{rows.size}".size

  var chart = "\"{text_of(message)}\" in {rows.size.with_noun("row", "rows")}\n\n"
  for row, colour in rows {
    chart.add(
      "{"{row + 1}".pad_start(number_width)}  {threads[colour]}  {bracket(row % length, length)}"
    )
    if row % length == 0 { chart.add(" {meaning_of(message, row / length)}") }
    chart.add("\n")
  }

  "{chart}\nRows of each thread: {totals(names, rows)}.\n{instructions}\n"
}

fn meaning_of(message: [Char], word: Int) -> Text {
  if word == 0 { return "start" }
  if word <= message.size { label(message[word - 1]) } else { "check" }
}

// A row of knots and the thread's name. They're in colour if the name is one that CSS knows.
fn thread(name: Str, colour: Colour, name_width: Int, support: colors.ColorSupport) -> Text {
  var knots = tui.Run { text: "{shapes[colour % shapes.size]}".repeat(knots_drawn) }
  if colors.parse(name.replace("-", "")) is some(shade) {
    knots.style.color = :rgb(shade.red(), shade.green(), shade.blue())
  }

  "{tui.format_runs([knots], support)}  {name}{" ".repeat(name_width - unicode.display_width(name))}"
}

// Ties the rows of one word together.
fn bracket(row: Int, length: Int) -> Str {
  if length == 1 { return "─" }
  if row == 0 { "┐" } else if row == length - 1 { "┘" } else { "│" }
}

fn totals(names: [Text], rows: [Colour]) -> Text {
  var counts = List.filled(names.size, 0)
  for colour in rows { counts[colour] += 1 }
  List.filled_by(names.size, colour => "{names[colour]} {counts[colour]}").join(", ")
}
