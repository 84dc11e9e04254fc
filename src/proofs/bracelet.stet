// Why a bracelet reads the same wherever it's cut. The heart of it is `one_start`.
part of bracelet

// The rows of a bracelet's nth word, where the start word is the 0th.
spec fn nth_word(key: Key, rows: [Colour], n: Int) -> [Colour] {
  length = key.code.length
  if 0 <= n and (n + 1) * length <= rows.size { rows[n * length..(n + 1) * length] } else { [] }
}

// Each word of a bracelet is in the code, and only the first is the start word.
proof fn is_codeword(key: Key, rows: [Colour], message: [Char], n: Int) {
  require spells(key, rows, message), 0 <= n <= message.size + key.check_count()
  claim (n + 1) * key.code.length <= rows.size
  claim key.code.words.has(nth_word(key, rows, n))
  claim n == 0 or nth_word(key, rows, n) != key.code.words[0]

  if 0 < n <= message.size {
    prove stands_for(key, nth_word(key, rows, n), message[n - 1])
  }
}

proof fn is_letter(key: Key, rows: [Colour], n: Int) {
  require 1 <= n < rows.size / key.code.length - key.check_count()
  claim every message: List<Char> {
    if spells(key, rows, message) { key.letter_words().has(nth_word(key, rows, n)) }
  } by {
    prove stands_for(key, nth_word(key, rows, n), message[n - 1])
  }
}

// Any later rows are either a letter's word, or lie across two words, where the code has none.
proof fn one_start(key: Key, rows: [Colour], message: [Char], at: Int) {
  require spells(key, rows, message), 0 < at < rows.size
  claim not starts_at(key, rows, at)

  words_are_aligned(key, rows, message, at)
  if at % key.code.length == 0 { is_codeword(key, rows, message, at / key.code.length) }
}

proof fn words_are_aligned(key: Key, rows: [Colour], message: [Char], at: Int) {
  require spells(key, rows, message), 0 <= at < rows.size
  claim key.code.words.has(cut(rows, at)[..key.code.length]) == (at % key.code.length == 0)

  length = key.code.length
  (n, offset) = (at / length, at % length)
  next = if n == message.size + key.check_count() { 0 } else { n + 1 }
  is_codeword(key, rows, message, n)
  is_codeword(key, rows, message, next)
  (first, second) = (nth_word(key, rows, n), nth_word(key, rows, next))

  // The rows from here lie within two neighbouring words, even at the loop's join.
  prove cut(rows, at)[..length] == (first + second)[offset..offset + length]

  if offset > 0 {
    // This is the step that needs the code to be comma-free.
    prove every word in key.code.words { not code.straddles(word, first, second, offset) }
  }
}

proof fn cut_twice(rows: [Colour], first: Int, second: Int) {
  require 0 <= first <= rows.size, 0 <= second <= rows.size
  claim cut(cut(rows, first), second) == cut(
    rows,
    if first + second < rows.size { first + second } else { first + second - rows.size },
  )
}

// Wherever the start word is found, that's where the bracelet begins.
proof fn only_start(key: Key, rows: [Colour], found: Int) {
  require 0 <= found < rows.size, starts_at(key, rows, found)
  claim every message: List<Char> {
    if carries(key, rows, message) { spells(key, cut(rows, found), message) }
  } by {
    prove every start in 0..rows.size {
      if spells(key, cut(rows, start), message) { start == found }
    } by {
      distance = if start <= found { found - start } else { found - start + rows.size }
      if distance > 0 { one_start(key, cut(rows, start), message, distance) }
    }
  }
}

// How far it is from one row to another, going forwards round a loop.
pub spec fn rows_between(from: Int, to: Int, size: Int) -> Int {
  if from <= to { to - from } else { to - from + size }
}

pub proof fn another_cut_carries(key: Key, rows: [Colour], message: [Char], at: Int) {
  require carries(key, rows, message), 0 <= at < rows.size
  claim carries(key, cut(rows, at), message)

  prove every start in 0..rows.size {
    if spells(key, cut(rows, start), message) { carries(key, cut(rows, at), message) }
  } by {
    any_cut_carries(key, cut(rows, start), message, rows_between(start, at, rows.size))
  }
}

pub proof fn has_only_key_colours(key: Key, rows: [Colour], message: [Char]) {
  require carries(key, rows, message)
  claim code.uses_only(rows, key.palette.names.size)

  prove every start in 0..rows.size {
    every row in 0..rows.size {
      if spells(key, cut(rows, start), message) { rows[row] < key.palette.names.size }
    }
  } by {
    at = rows_between(start, row, rows.size)
    is_codeword(key, cut(rows, start), message, at / key.code.length)
  }
}
