// A bracelet is a loop of rows: the start word, and then a word for each letter of the message. If
// its key is checked, it ends with a check word.
import ./code { Colour }
import ./key { Key }

part proofs/bracelet, proofs/check_words

pub data UnknownLetter { letter: Char }

// `start` is the position of the start word's first row.
pub data Reading { message: List<Char>, start: Size }

pub type Misreading =
  | partial_word
  | no_start
  | not_a_letter(Size)  // It has the position of the word's first row.
  | wrong_check         // A missing one looks the same, since the last letter is taken for it.

// Says that these rows, from the first, are the bracelet of this message.
pub spec fn spells(key: Key, rows: [Colour], message: [Char]) -> Bool {
  length = key.code.length
  rows.size == (message.size + 1 + key.check_count()) * length
    and rows[..length] == key.code.words[0]
    and every i in 0..message.size {
      stands_for(key, rows[(i + 1) * length..(i + 2) * length], message[i])
    }
    and (not key.is_checked or is_check_of(key, rows[rows.size - length..], message))
}

pub spec fn is_check_of(key: Key, word: [Colour], message: [Char]) -> Bool {
  key.is_checked and word == key.numbered[sum_of(key, message) % key.numbered.size]
}

pub spec fn sum_of(key: Key, message: [Char]) -> Int {
  claim result >= 0

  message.sum(letter => key.number_of(letter))
}

pub spec fn stands_for(key: Key, word: [Colour], letter: Char) -> Bool {
  any i in 0..key.letters.size { key.letters[i] == letter and key.code.words[i + 1] == word }
}

// What's left when the loop is cut just before the row at `at`, and laid flat.
pub spec fn cut(rows: [Colour], at: Int) -> [Colour] {
  if 0 <= at <= rows.size { rows[at..] + rows[..at] } else { rows }
}

// Says that these rows are the bracelet of this message, beginning at any of them.
pub spec fn carries(key: Key, rows: [Colour], message: [Char]) -> Bool {
  any start in 0..rows.size { spells(key, cut(rows, start), message) }
}

// This joins the claims of `weave` to those of `read`.
pub proof fn any_cut_carries(key: Key, rows: [Colour], message: [Char], at: Int) {
  require spells(key, rows, message), 0 <= at <= rows.size
  claim carries(key, cut(rows, at), message)

  start = if at == 0 { 0 } else { rows.size - at }
  cut_twice(rows, at, start)
}

pub fn weave(key: Key, message: [Char]) -> List<Colour> {
  claim succeeds == every letter in message { key.letters.has(letter) }
  claim if succeeds { spells(key, result, message) }

  // The start word is at the first row, and nowhere else in the loop.
  claim if succeeds {
    every at in 0..result.size { starts_at(key, result, at) == (at == 0) }
  } by {
    if at > 0 { one_start(key, result, message, at) }
  }

  var rows = copy key.start_word()
  for letter in message {
    index = key.letters.find(letter) else fail UnknownLetter { letter }
    rows.extend(key.letter_words()[index])
  }

  if key.is_checked { rows.extend(key.check_word(key.total_of(message))) }
  rows
}

// Reads a loop that was cut at any row.
pub fn read(key: Key, rows: [Colour]) -> Reading {
  // Wherever a bracelet was cut, it's read as its own message.
  claim every message: List<Char> {
    if carries(key, rows, message) { succeeds and result.message == message }
  }

  // Nothing else is read as a message.
  claim if succeeds { spells(key, cut(rows, result.start), result.message) }

  if rows.size % key.code.length != 0 { fail Misreading.partial_word }
  start = find_start(key, rows) else fail Misreading.no_start
  proof only_start(key, rows, start)
  message = read_letters(key, rows[start..] + rows[..start]) catch NotALetter { row } {
    if key.is_checked and reads_up_to_last_word(key, rows) { fail Misreading.wrong_check }
    fail Misreading.not_a_letter((start + row) % rows.size)
  }

  Reading { message, start }
}

// What a loop says, for a caller that needn't know why it was refused.
pub fn message_of(key: Key, rows: [Colour]) -> List<Char>? {
  claim every message: List<Char> { (result == message) == carries(key, rows, message) }

  reading = read(key, rows) catch _ { return none }
  reading.message
}

// Says whether this many rows make whole words, and enough for the start and any check word.
pub fn is_whole_words(key: Key, size: Int) -> Bool {
  size % key.code.length == 0 and size >= (1 + key.check_count()) * key.code.length
}

// Weaves a message, cuts the loop, writes its colours down and reads them back. This is here for
// its claim, and only tests call it.
pub fn woven_and_read(key: Key, message: [Char], cut_at: Size) -> List<Char> {
  claim if every letter in message { key.letters.has(letter) } { succeeds and result == message }

  rows = weave(key, message)
  at = cut_at % rows.size
  proof any_cut_carries(key, rows, message, at)
  written = key.palette.format_rows(rows[at..] + rows[..at])
  read(key, key.palette.parse_rows(written)).message
}

// The code is comma-free, so in a real bracelet the start word can't appear anywhere by accident.
fn find_start(key: Key, rows: [Colour]) -> Size? {
  claim if result is some(at) { at < rows.size and starts_at(key, rows, at) }
  claim if result is none {
    every at in 0..rows.size { not starts_at(key, rows, at) }
  }

  length = key.code.length
  if rows.size < length { return none }
  overlapped = rows + rows[..length]
  for at in 0..rows.size {
    if overlapped[at..at + length] == key.start_word() { return at }
  }

  none
}

// Says that some start word is followed by nothing but letters, apart from the loop's last word. A
// wrong check word can make a second start, so the first one that's found may not be the real one.
fn reads_up_to_last_word(key: Key, rows: [Colour]) -> Bool {
  require rows.size >= 2 * key.code.length

  length = key.code.length
  twice = rows + rows
  for start in 0..rows.size {
    if twice[start..start + length] != key.start_word() { continue }
    words = twice[start + length..start + rows.size - length].chunks(length)
    if words.all(word => key.letter_words().has(word)) { return true }
  }

  false
}

data NotALetter { row: Size }

fn read_letters(key: Key, rows: [Colour]) -> List<Char> {
  proved require rows.size % key.code.length == 0 and starts_at(key, rows, 0)
  claim if succeeds { spells(key, rows, result) }
  claim if fails {
    every message: List<Char> { not spells(key, rows, message) }
  }

  length = key.code.length
  var message = List<Char>()
  for word in 1..rows.size / length - key.check_count() {
    proof is_letter(key, rows, word)
    index = key.letter_words().find(rows[word * length..(word + 1) * length])
      else fail NotALetter { row: word * length }
    message.push(key.letters[index])
  }

  prove every other: List<Char> {
    if spells(key, rows, other) { other == message }
  } by {
    prove other.size == message.size
    prove every i in 0..other.size { other[i] == message[i] } by {
      prove stands_for(key, nth_word(key, rows, i + 1), other[i])
      prove stands_for(key, nth_word(key, rows, i + 1), message[i])
    }
  }

  // If the start is the only word, it's refused here, since it's never a check word.
  if key.is_checked and rows[rows.size - length..] != key.check_word(key.total_of(message)) {
    fail Misreading.wrong_check
  }

  message
}

spec fn starts_at(key: Key, rows: [Colour], at: Int) -> Bool {
  rows.size >= key.code.length and cut(rows, at)[..key.code.length] == key.code.words[0]
}
