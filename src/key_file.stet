// A key as text, which a person can read and edit. The first line is "colours" and their names.
// Each other line is a meaning and then a word. A meaning is start, space, spare or one character.
// A checked key also has the line "checked".
import unicode
import ./alphabet { label }
import ./code { Code, Flaw, Word, uses_only }
import ./proofs/fields {
  add_field, add_line, first_field, is_field, is_one_line, joined_fields, one_field,
}
import ./key { Key }
import ./palette { Palette }

part proofs/key_file

pub data BadKey { reason: Text }

type Meaning = start | letter(Char) | spare
data Entry { line_number: Int, meaning: Meaning, word: Word }

// How wide each colour's name is, and each column of the table.
data Widths { names: List<Int>, meanings: Int, rows: List<Int> }

// There are two spaces between columns.
pub fn format(key: Key) -> Text {
  claim is_written(key, result)

  widths = widths_of(key)
  var text = "colours {key.palette.names.join(" ")}\n"
  if key.is_checked { text.add("checked\n") }
  text.push('\n')
  proof heading_is_written(key, text)
  for word in 0..key.code.words.size {
    invariant is_written_up_to(key, text, word)

    add_entry(edit text, key, word, widths)
    text.push('\n')
  }

  text
}

// Each column is as wide as its widest cell.
fn widths_of(key: Key) -> Widths {
  claim fits(key, result, key.code.words.size)

  var widths = Widths {
    names: key.palette.names.map(name => unicode.display_width(name)),
    meanings: 0,
    rows: List.filled(key.code.length, 0),
  }

  for index, word in key.code.words {
    widths.meanings = max(widths.meanings, unicode.display_width(meaning_of(key, index)))
    for row, colour in word {
      widths.rows[row] = max(widths.rows[row], widths.names[colour])
    }
  }

  widths
}

fn add_entry(edit text: Text, key: Key, word: Size, widths: Widths) {
  proved require word < key.code.words.size and fits(key, widths, key.code.words.size)
  claim (old text).bytes.is_prefix_of(text.bytes)
  claim is_entry(key, text.bytes[old text.size..], word)

  meaning = meaning_of(key, word)
  text.add(meaning)
  spec var line = meaning.bytes
  proof one_field(meaning)
  var padding = widths.meanings - unicode.display_width(meaning)
  for row, colour in key.code.words[word] {
    invariant text.bytes == (old text).bytes + line and padding >= 0
    invariant is_entry_up_to(key, line, word, row)

    for count in 0..padding + 2 {
      invariant text.bytes == (old text).bytes + line + repeated_byte(' ', count)

      text.push(' ')
    }

    text.add(key.palette.names[colour])
    proof add_colour(key, line, word, row, padding + 2)
    spec line = line + repeated_byte(' ', padding + 2) + name_of(key, colour)
    padding = widths.rows[row] - widths.names[colour]
  }
}

fn meaning_of(key: Key, word: Size) -> Text {
  claim result == label_of(meaning_at(key, word))
  claim is_field(result) and starts_visibly(result)

  if word == 0 { return "start" }
  if key.letters.get(word - 1) is some(letter) { label(letter) } else { "spare" }
}

// The words may come in any order, and are checked again, since they may have been edited.
pub fn parse(text: Str) -> Key {
  claim every key: Key {
    if is_written(key, text) { succeeds and is_same(result, key) }
  }

  lines = text.trim_prefix("\u{feff}").lines()
  prove every key: Key {
    if is_written(key, text) { lines == text.bytes.line_list() }
  }

  heading = lines.find_where(line => not line.is_blank()) else fail BadKey { reason: "it's empty" }
  prove every key: Key {
    if is_written(key, text) { heading == 0 }
  }

  palette = parse_heading(lines[heading], heading + 1)
  var entries = List<Entry>(), is_checked = false
  for index in heading + 1..lines.size {
    invariant every entry in entries { uses_only(entry.word, palette.names.size) }
    invariant every key: Key {
      if is_written(key, text) {
        entries.size == max(index - lines_above(key), 0)
          and are_entries(key, entries)
          and is_checked == (key.is_checked and index > 1)
      }
    }

    prove every key: Key {
      if is_written(key, text) and index >= lines_above(key) {
        is_entry(key, lines[index], index - lines_above(key))
      }
    }

    if says_checked(lines[index]) {
      if is_checked {
        fail bad_line(index + 1, "another line already says checked")
      }

      is_checked = true
    } else if not lines[index].is_blank() {
      entries.push(parse_entry(palette, lines[index], index + 1))
    }
  }

  key_of(palette, entries, is_checked)
}

// A key that's printed loads as the same key. This is here for its claim, and only tests call it.
pub fn printed_and_loaded(key: Key) -> Key {
  claim succeeds and is_same(result, key)

  parse(format(key))
}

pub spec fn is_same(a: Key, b: Key) -> Bool {
  a.palette.names == b.palette.names
    and a.code == b.code
    and a.letters == b.letters
    and a.is_checked == b.is_checked
}

fn parse_heading(line: Str, line_number: Int) -> Palette {
  claim every key: Key {
    if is_heading(key, line) { succeeds and result.names == key.palette.names }
  }

  fields = line.words().list()
  if fields[0] != "colours" {
    fail bad_line(line_number, "a key begins with the word colours")
  }

  names = fields[1..].map(name => copy name)

  Palette.new(names) catch e { fail bad_line(line_number, "{e}") }
}

// A key may have a million lines, so most are only read as far as their first field.
fn says_checked(line: Str) -> Bool {
  line.words().first() == "checked" and line.words().count() == 1
}

fn parse_entry(palette: Palette, line: Str, line_number: Int) -> Entry {
  claim if succeeds { uses_only(result.word, palette.names.size) }
  claim every key: Key {
    every word in 0..key.code.words.size {
      if key.palette.names == palette.names and is_entry(key, line, word) {
        succeeds and result.meaning == meaning_at(key, word) and result.word == key.code.words[word]
      }
    }
  }

  fields = line.words().list()
  meaning = parse_meaning(fields[0])
    else fail bad_line(line_number, "{fields[0]} isn't start, space, spare or one character")
  word = palette.find_all(fields[1..]) catch e { fail bad_line(line_number, "{e}") }
  if word.is_empty() { fail bad_line(line_number, "the word has no colours") }
  Entry { line_number, meaning, word }
}

fn parse_meaning(field: Str) -> Meaning? {
  claim every meaning: Meaning {
    if field == label_of(meaning) { result == meaning }
  }

  match field {
    "start" => :start
    "spare" => :spare
    "space" => :letter(' ')
    else => if field.char_list() is [letter] { :letter(letter) } else { none }
  }
}

fn key_of(take palette: Palette, take entries: List<Entry>, is_checked: Bool) -> Key {
  proved require every entry in entries { uses_only(entry.word, palette.names.size) }
  claim every key: Key {
    if key.palette.names == (old palette).names
        and are_all_entries(key, old entries)
        and key.is_checked == is_checked {
      succeeds and is_same(result, key)
    }
  }

  spec written = entries
  proof entries_give_key(written)
  if entries.count(entry => entry.meaning is :start) != 1 {
    fail BadKey { reason: "it needs exactly one start word" }
  }

  put_in_order(edit entries)
  code = Code.of(entries.map(entry => entry.word), entries[0].word.size) catch flaw {
    fail explain(flaw, entries)
  }

  letters = entries.filter_map(entry => entry.meaning.as_letter())
  Key.new(palette, code, letters, is_checked) catch e { fail BadKey { reason: "{e}" } }
}

// The start comes first and the spare words last.
fn put_in_order(edit entries: [Entry]) {
  claim is_permutation(entries, old entries)
  claim if is_in_order(old entries) { entries == old entries }

  entries.sort_by(entry => entry.meaning.rank())
}

table Meaning.rank(self) -> Int {
  :start     => 0
  :letter(_) => 1
  :spare     => 2
}

fn Meaning.as_letter(self) -> Char? {
  if self is :letter(letter) { letter } else { none }
}

fn explain(flaw: Flaw, entries: [Entry]) -> BadKey {
  match flaw {
    :wrong_length(at) =>
      bad_line(entries[at].line_number, "the word isn't as long as the start word")
    :repeated(at) => bad_line(entries[at].line_number, "another line has the same word")
    :clash(clash) => {
      (first, second) = (entries[clash.first].line_number, entries[clash.second].line_number)
      place = "{clash.offset.with_noun("row", "rows")} into the words of lines {first} and {second}"
      bad_line(entries[clash.hidden].line_number, "not comma-free: this word appears {place}")
    }
  }
}

fn bad_line(line_number: Int, reason: Str) -> BadKey {
  BadKey { reason: "line {line_number}: {reason}" }
}
