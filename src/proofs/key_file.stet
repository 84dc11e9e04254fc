// Why a key that's printed loads as the same key.
part of key_file

spec fn meaning_at(key: Key, word: Int) -> Meaning {
  if word == 0 { return :start }
  if key.letters.get(word - 1) is some(letter) { :letter(letter) } else { :spare }
}

spec fn label_of(meaning: Meaning) -> [u8] {
  match meaning {
    :start => "start"
    :spare => "spare"
    :letter(letter) => if letter == ' ' { "space".bytes } else { "{letter}".bytes }
  }
}

spec fn name_of(key: Key, colour: Int) -> [u8] {
  if 0 <= colour < key.palette.names.size { key.palette.names[colour].bytes } else { [] }
}

// The fields of a word's line, as far as this many rows.
spec fn fields_of(key: Key, word: Int, rows: Int) -> List<List<u8>> {
  if not (0 <= word < key.code.words.size and 0 <= rows <= key.code.words[word].size) { return [] }
  [label_of(meaning_at(key, word))]
    + key.code.words[word][..rows].map(colour => name_of(key, colour))
}

spec fn starts_visibly(line: [u8]) -> Bool {
  utf8_chars(line).size > 0 and not is_blank_char(utf8_chars(line)[0])
}

spec fn is_heading(key: Key, line: [u8]) -> Bool {
  line.starts_with("colours")
    and starts_visibly(line)
    and line.word_list() == ["colours".bytes] + key.palette.names.map(name => name.bytes)
}

spec fn is_entry_up_to(key: Key, line: [u8], word: Int, rows: Int) -> Bool {
  is_one_line(line) and starts_visibly(line) and line.word_list() == fields_of(key, word, rows)
}

spec fn is_entry(key: Key, line: [u8], word: Int) -> Bool {
  is_entry_up_to(key, line, word, key.code.length)
}

// Says that the columns have room for this many of the key's words. If one didn't, two of its
// fields could run together.
spec fn fits(key: Key, widths: Widths, count: Int) -> Bool {
  widths.names.size == key.palette.names.size
    and widths.rows.size == key.code.length
    and every word in 0..min(count, key.code.words.size) {
      unicode.display_width(meaning_of(key, word)) <= widths.meanings
        and every row, colour in key.code.words[word] { widths.names[colour] <= widths.rows[row] }
    }
}

// The number of lines above the first word's.
spec fn lines_above(key: Key) -> Int {
  if key.is_checked { 3 } else { 2 }
}

// Says that the text has the key's heading, "checked" if it is, an empty line, and then its first
// words.
spec fn is_written_up_to(key: Key, text: [u8], count: Int) -> Bool {
  lines = text.line_list()
  count >= 0
    and lines.size == count + lines_above(key)
    and text.starts_with("colours")
    and text[text.size - 1] == '\n'
    and is_heading(key, lines[0])
    and (not key.is_checked or lines[1] == "checked")
    and lines[lines_above(key) - 1].size == 0
    and every word in 0..count { is_entry(key, lines[word + lines_above(key)], word) }
}

spec fn is_written(key: Key, text: [u8]) -> Bool {
  is_written_up_to(key, text, key.code.words.size)
}

proof fn still_starts_visibly(line: [u8], more: [u8]) {
  require starts_visibly(line)
  claim starts_visibly(line + more)
}

proof fn heading_is_written(key: Key, text: [u8]) {
  require text
    == "colours ".bytes
      + key.palette.names.join(" ")
      + if key.is_checked { "\nchecked\n\n" } else { "\n\n" }
  claim is_written_up_to(key, text, 0)

  heading = "colours".bytes + " " + key.palette.names.join(" ")
  joined_fields(key.palette.names)
  first_field("colours", key.palette.names.join(" "))
  still_starts_visibly("colours ", key.palette.names.join(" "))
  prove is_heading(key, heading)
  add_line([], heading)
  if key.is_checked {
    add_line(heading + "\n" + "checked" + "\n", [])
    prove text == heading + "\n" + "checked" + "\n" + [] + "\n"
    prove text.line_list() == [heading, "checked".bytes, []]
  } else {
    add_line(heading + "\n", [])
    prove text == heading + "\n" + [] + "\n"
    prove text.line_list() == [heading, []]
  }
}

proof fn add_colour(key: Key, line: [u8], word: Int, row: Int, spaces: Int) {
  require 0 <= word < key.code.words.size, 0 <= row < key.code.length, spaces > 0
  require is_entry_up_to(key, line, word, row)
  claim is_entry_up_to(
    key,
    line + repeated_byte(' ', spaces) + name_of(key, key.code.words[word][row]),
    word,
    row + 1,
  )

  name = name_of(key, key.code.words[word][row])
  add_field(line, repeated_byte(' ', spaces), name)
  still_starts_visibly(line, repeated_byte(' ', spaces))
  still_starts_visibly(line + repeated_byte(' ', spaces), name)
}

// Says that these are the entries of the key's first words.
spec fn are_entries(key: Key, entries: [Entry]) -> Bool {
  entries.size <= key.code.words.size and every at, entry in entries {
    entry.meaning == meaning_at(key, at) and entry.word == key.code.words[at]
  }
}

spec fn are_all_entries(key: Key, entries: [Entry]) -> Bool {
  entries.size == key.code.words.size and are_entries(key, entries)
}

spec fn is_in_order(entries: [Entry]) -> Bool {
  every at in 1..entries.size { entries[at - 1].meaning.rank() <= entries[at].meaning.rank() }
}

proof fn first_entries(key: Key, entries: [Entry]) {
  require entries.size > 0, are_entries(key, entries)
  claim entries.count(entry => entry.meaning is :start) == 1
  claim entries.filter_map(entry => entry.meaning.as_letter())
    == key.letters[..min(entries.size - 1, key.letters.size)]

  if entries.size > 1 { first_entries(key, entries[..entries.size - 1]) }
}

proof fn entries_give_key(entries: [Entry]) {
  claim every key: Key {
    if are_all_entries(key, entries) {
      is_in_order(entries)
        and entries.count(entry => entry.meaning is :start) == 1
        and entries.map(entry => entry.word) == key.code.words
        and entries.filter_map(entry => entry.meaning.as_letter()) == key.letters
    }
  } by {
    first_entries(key, entries)
  }
}
