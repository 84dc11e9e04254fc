// A bracelet is a loop of rows: the start word, and then a word for each letter of the message.
import ./code { Colour }
import ./key { Key }

pub data UnknownLetter { letter: Char }

// `start` is the position of the start word's first row.
pub data Reading { message: List<Char>, start: Size }

pub type Misreading =
  | partial_word
  | no_start
  | not_a_letter(Size)  // It has the position of the word's first row.

// Says that these rows, from the first, are the bracelet of this message.
pub spec fn spells(key: Key, rows: [Colour], message: [Char]) -> Bool {
  length = key.code.length
  rows.size == (message.size + 1) * length
    and rows[..length] == key.code.words[0]
    and every i in 0..message.size {
      stands_for(key, rows[(i + 1) * length..(i + 2) * length], message[i])
    }
}

pub spec fn stands_for(key: Key, word: [Colour], letter: Char) -> Bool {
  any i in 0..key.letters.size { key.letters[i] == letter and key.code.words[i + 1] == word }
}

// What's left when the loop is cut just before the row at `at`, and laid flat.
pub spec fn cut(rows: [Colour], at: Int) -> [Colour] {
  if 0 <= at <= rows.size { rows[at..] + rows[..at] } else { rows }
}

pub fn weave(key: Key, message: [Char]) -> List<Colour> {
  claim succeeds == every letter in message { key.letters.has(letter) }
  claim if succeeds { spells(key, result, message) }

  var rows = copy key.start_word()
  for at, letter in message {
    invariant spells(key, rows, message[..at])

    index = key.letters.find(letter) else fail UnknownLetter { letter }
    rows.extend(key.letter_words()[index])
  }

  rows
}

// Reads a loop that was cut at any row.
pub fn read(key: Key, rows: [Colour]) -> Reading {
  claim if succeeds { spells(key, cut(rows, result.start), result.message) }

  length = key.code.length
  if rows.size % length != 0 { fail Misreading.partial_word }
  start = find_start(key, rows) else fail Misreading.no_start
  from_start = rows[start..] + rows[..start]

  var message = List<Char>()
  for word in 1..rows.size / length {
    invariant spells(key, from_start[..word * length], message)

    index = key.letter_words().find(from_start[word * length..(word + 1) * length])
      else fail Misreading.not_a_letter((start + word * length) % rows.size)
    message.push(key.letters[index])
  }

  Reading { message, start }
}

// The code is comma-free, so in a real bracelet the start word can't appear anywhere by accident.
fn find_start(key: Key, rows: [Colour]) -> Size? {
  length = key.code.length
  if rows.size < length { return none }
  overlapped = rows + rows[..length]
  for at in 0..rows.size {
    if overlapped[at..at + length] == key.start_word() { return at }
  }

  none
}
