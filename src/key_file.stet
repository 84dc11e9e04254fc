// A key as text, which a person can read and edit. The first line is "colours" and their names.
// Each other line is a meaning and then a word. A meaning is start, space, spare or one character.
import unicode
import ./code { Code, Flaw, Word }
import ./key { Key, label }
import ./palette { Palette }

pub data BadKey { reason: Text }

type Meaning = start | letter(Char) | spare
data Entry { line_number: Int, meaning: Meaning, word: Word }

pub fn format(key: Key) -> Text {
  var lines: List<List<Text>> = [line_of(key, "start", key.start_word())]
  for index, word in key.letter_words() {
    lines.push(line_of(key, label(key.letters[index]), word))
  }

  for word in key.spare_words() { lines.push(line_of(key, "spare", word)) }
  "colours {key.palette.names.join(" ")}\n\n{unicode.format_table(lines, [])}"
}

fn line_of(key: Key, meaning: Str, word: Word) -> List<Text> {
  var cells = key.palette.names_of(word)
  cells.insert(0, meaning)
  cells
}

// The words may come in any order, and are checked again, since they may have been edited.
pub fn parse(text: Str) -> Key {
  lines = text.trim_prefix("\u{feff}").lines()
  heading = lines.find_where(line => not line.is_blank()) else fail BadKey { reason: "it's empty" }
  fields = lines[heading].words().list()
  if fields[0] != "colours" {
    fail bad_line(heading + 1, "a key begins with the word colours")
  }

  palette = Palette.new(fields[1..].map(name => copy name)) catch e {
    fail bad_line(heading + 1, "{e}")
  }

  var entries = List<Entry>()
  for index in heading + 1..lines.size {
    if not lines[index].is_blank() { entries.push(parse_entry(palette, lines[index], index + 1)) }
  }

  if entries.count(entry => entry.meaning is :start) != 1 {
    fail BadKey { reason: "it needs exactly one start word" }
  }

  entries.sort_by(entry => (entry.meaning is not :start, entry.meaning is :spare))

  code = Code.of(entries.map(entry => entry.word), entries[0].word.size) catch flaw {
    fail explain(flaw, entries)
  }

  letters =
    entries.filter_map(entry => if entry.meaning is :letter(letter) { some(letter) } else { none })
  Key.new(palette, code, letters) catch e { fail BadKey { reason: "{e}" } }
}

fn parse_entry(palette: Palette, line: Str, line_number: Int) -> Entry {
  fields = line.words().list()
  meaning = parse_meaning(fields[0])
    else fail bad_line(line_number, "{fields[0]} isn't start, space, spare or one character")
  word = fields[1..].map(name => palette.find(name)) catch e { fail bad_line(line_number, "{e}") }
  if word.is_empty() { fail bad_line(line_number, "the word has no colours") }
  Entry { line_number, meaning, word }
}

fn parse_meaning(field: Str) -> Meaning? {
  match field {
    "start" => :start
    "spare" => :spare
    "space" => :letter(' ')
    else => if field.char_list() is [letter] { :letter(letter) } else { none }
  }
}

fn explain(flaw: Flaw, entries: [Entry]) -> BadKey {
  match flaw {
    :wrong_length(at) =>
      bad_line(entries[at].line_number, "the word isn't as long as the start word")
    :repeated(at) => bad_line(entries[at].line_number, "another line has the same word")
    :clash(clash) => {
      (first, second) = (entries[clash.first].line_number, entries[clash.second].line_number)
      place = "{clash.offset.with_noun("row", "rows")} into the words of lines {first} and {second}"
      bad_line(entries[clash.hidden].line_number, "not comma-free: this word appears {place}")
    }
  }
}

fn bad_line(line_number: Int, reason: Str) -> BadKey {
  BadKey { reason: "line {line_number}: {reason}" }
}
