// A key as text, which a person can read and edit. The first line is "colours" and their names.
// Each other line is a meaning and then a word. A meaning is start, space, spare or one character.
import unicode
import ./code { Code, Flaw, Word }
import ./key { Key, label }
import ./palette { Palette }

pub data BadKey { reason: Text }

type Meaning = start | letter(Char) | spare
data Entry { line_number: Int, meaning: Meaning, word: Word }

// Each column is as wide as its widest cell, and there are two spaces between columns.
pub fn format(key: Key) -> Text {
  (names, words) = (key.palette.names, key.code.words)
  name_widths = names.map(name => unicode.display_width(name))
  var meaning_width = 0, widths = List.filled(key.code.length, 0)
  for index, word in words {
    meaning_width = max(meaning_width, unicode.display_width(meaning_of(key, index)))
    for row, colour in word { widths[row] = max(widths[row], name_widths[colour]) }
  }

  var text = "colours {names.join(" ")}\n\n"
  for index, word in words {
    meaning = meaning_of(key, index)
    text.add(meaning)
    var padding = meaning_width - unicode.display_width(meaning)
    for row, colour in word {
      for _ in 0..padding + 2 { text.push(' ') }
      text.add(names[colour])
      padding = widths[row] - name_widths[colour]
    }

    text.push('\n')
  }

  text
}

fn meaning_of(key: Key, word: Size) -> Text {
  if word == 0 { return "start" }
  if key.letters.get(word - 1) is some(letter) { label(letter) } else { "spare" }
}

// The words may come in any order, and are checked again, since they may have been edited.
pub fn parse(text: Str) -> Key {
  lines = text.trim_prefix("\u{feff}").lines()
  heading = lines.find_where(line => not line.is_blank()) else fail BadKey { reason: "it's empty" }
  fields = lines[heading].words().list()
  if fields[0] != "colours" {
    fail bad_line(heading + 1, "a key begins with the word colours")
  }

  palette = Palette.new(fields[1..].map(name => copy name)) catch e {
    fail bad_line(heading + 1, "{e}")
  }

  var entries = List<Entry>()
  for index in heading + 1..lines.size {
    if not lines[index].is_blank() { entries.push(parse_entry(palette, lines[index], index + 1)) }
  }

  if entries.count(entry => entry.meaning is :start) != 1 {
    fail BadKey { reason: "it needs exactly one start word" }
  }

  entries.sort_by(entry => (entry.meaning is not :start, entry.meaning is :spare))

  code = Code.of(entries.map(entry => entry.word), entries[0].word.size) catch flaw {
    fail explain(flaw, entries)
  }

  letters =
    entries.filter_map(entry => if entry.meaning is :letter(letter) { some(letter) } else { none })
  Key.new(palette, code, letters) catch e { fail BadKey { reason: "{e}" } }
}

fn parse_entry(palette: Palette, line: Str, line_number: Int) -> Entry {
  fields = line.words().list()
  meaning = parse_meaning(fields[0])
    else fail bad_line(line_number, "{fields[0]} isn't start, space, spare or one character")
  word = fields[1..].map(name => palette.find(name)) catch e { fail bad_line(line_number, "{e}") }
  if word.is_empty() { fail bad_line(line_number, "the word has no colours") }
  Entry { line_number, meaning, word }
}

fn parse_meaning(field: Str) -> Meaning? {
  match field {
    "start" => :start
    "spare" => :spare
    "space" => :letter(' ')
    else => if field.char_list() is [letter] { :letter(letter) } else { none }
  }
}

fn explain(flaw: Flaw, entries: [Entry]) -> BadKey {
  match flaw {
    :wrong_length(at) =>
      bad_line(entries[at].line_number, "the word isn't as long as the start word")
    :repeated(at) => bad_line(entries[at].line_number, "another line has the same word")
    :clash(clash) => {
      (first, second) = (entries[clash.first].line_number, entries[clash.second].line_number)
      place = "{clash.offset.with_noun("row", "rows")} into the words of lines {first} and {second}"
      bad_line(entries[clash.hidden].line_number, "not comma-free: this word appears {place}")
    }
  }
}

fn bad_line(line_number: Int, reason: Str) -> BadKey {
  BadKey { reason: "line {line_number}: {reason}" }
}
