// Why a check word catches every wrong row, and which edits to a key leave it alone.
part of bracelet

// Wherever a checked bracelet is cut, giving one row another colour leaves no bracelet at all.
pub proof fn wrong_row_is_refused(
  key: Key,
  rows: [Colour],
  message: [Char],
  wrong: [Colour],
  row: Int,
) {
  require key.is_checked, carries(key, rows, message), differ_only_at(rows, wrong, row)
  claim every other: List<Char> { not carries(key, wrong, other) }
  claim message_of(key, wrong) is none

  prove every other: List<Char> {
    every start in 0..rows.size {
      every other_start in 0..rows.size {
        if spells(key, cut(rows, start), message) {
          not spells(key, cut(wrong, other_start), other)
        }
      }
    }
  } by {
    shift = rows_between(start, other_start, rows.size)
    moved = rows_between(start, row, rows.size)
    cut_twice(wrong, start, shift)
    if shift == 0 {
      same_start(key, cut(rows, start), message, cut(wrong, start), other, moved)
    } else {
      moved_start(key, cut(rows, start), message, cut(wrong, start), other, moved, shift)
    }
  }
}

pub spec fn differ_only_at<T: Exact>(a: [T], b: [T], at: Int) -> Bool {
  a.size == b.size
    and 0 <= at < a.size
    and every i in 0..a.size { identical(a[i], b[i]) == (i != at) }
}

// If the start stays where it is, then either one letter changes or the check word does.
proof fn same_start(
  key: Key,
  rows: [Colour],
  message: [Char],
  wrong: [Colour],
  other: [Char],
  row: Int,
) {
  require key.is_checked, spells(key, rows, message), differ_only_at(rows, wrong, row)
  claim not spells(key, wrong, other)

  if spells(key, wrong, other) {
    word = row / key.code.length
    prove other.size == message.size
    prove nth_word(key, rows, word)[row % key.code.length]
      != nth_word(key, wrong, word)[row % key.code.length]
    prove every i in 0..message.size { (message[i] == other[i]) == (i + 1 != word) } by {
      if i + 1 != word {
        prove nth_word(key, rows, i + 1) == nth_word(key, wrong, i + 1)
      }
    }

    if 1 <= word <= message.size { one_letter(key, message, other, word - 1) }
  }
}

// Two letters' numbers differ by less than the divisor, so changing one changes the remainder.
proof fn one_letter(key: Key, message: [Char], other: [Char], at: Int) {
  require key.is_checked, differ_only_at(message, other, at)
  require key.letters.has(message[at]), key.letters.has(other[at])
  claim key.numbered[sum_of(key, message) % key.numbered.size]
    != key.numbered[sum_of(key, other) % key.numbered.size]

  (first, second) = (key.number_of(message[at]), key.number_of(other[at]))
  prove sum_of(key, message) - first == sum_of(key, other) - second
  remainders_differ(sum_of(key, message), sum_of(key, other), key.numbered.size)
}

proof fn remainders_differ(a: Int, b: Int, divisor: Int) {
  require a >= 0, b >= 0, a != b, -divisor < a - b < divisor
  claim a % divisor != b % divisor
}

// The start can only move if it's the word that's spoiled. The next two words are then whole, and
// no word lies across them. An empty message has no such pair, but it has only one bracelet, and a
// wrong row changes how much of each colour there is.
proof fn moved_start(
  key: Key,
  rows: [Colour],
  message: [Char],
  wrong: [Colour],
  other: [Char],
  row: Int,
  start: Int,
) {
  require key.is_checked, spells(key, rows, message), differ_only_at(rows, wrong, row)
  require 0 < start < rows.size
  claim not spells(key, cut(wrong, start), other)

  length = key.code.length
  turned = cut(wrong, start)
  if spells(key, turned, other) {
    prove other.size == message.size
    if row >= length {
      one_start(key, turned, other, rows.size - start)
    } else if message.size == 0 {
      prove turned == rows
      prove wrong == rows[..row] + [wrong[row]] + rows[row + 1..]

      // Moving the cut keeps the sum of the colours, but a wrong row doesn't.
      prove turned.sum() == wrong.sum()
      prove wrong.sum() != rows.sum()
    } else if start % length == 0 {
      one_start(key, rows, message, start)
    } else {
      across = length + start % length
      at = rows_between(start, across, rows.size)
      prove at % length == 0
      cut_twice(wrong, start, at)
      words_are_aligned(key, turned, other, at)
      words_are_aligned(key, rows, message, across)
    }
  }
}

// Two keys give a message the same bracelet if they have the same start, the same other words in
// any order, and the same word for each of its letters.
pub proof fn rearranging_keeps_bracelets(key: Key, edited: Key, rows: [Colour], message: [Char]) {
  require edited.is_checked == key.is_checked, edited.code.words[0] == key.code.words[0]
  require is_permutation(edited.code.words[1..], key.code.words[1..])
  require every index, letter in key.letters {
    stands_for(edited, key.code.words[index + 1], letter)
  }

  require spells(key, rows, message)
  claim spells(edited, rows, message)

  if key.is_checked {
    permutation_transitive(edited.numbered, edited.code.words[1..], key.code.words[1..])
    numbered_in_order(key)
    numbered_in_order(edited)
    permutation_sorted(edited.numbered, key.numbered, (a, b) => a < b)
    prove every i in 0..message.size {
      edited.number_of(message[i]) == key.number_of(message[i])
    } by {
      prove stands_for(key, nth_word(key, rows, i + 1), message[i])
      prove stands_for(edited, nth_word(key, rows, i + 1), message[i])
    }

    prove sum_of(edited, message) == sum_of(key, message)
  }
}

proof fn numbered_in_order(key: Key) {
  require key.is_checked
  claim every i in 1..key.numbered.size { key.numbered[i - 1] < key.numbered[i] } by {
    prove key.numbered[i - 1] != key.numbered[i]
    prove not (key.numbered[i] < key.numbered[i - 1])
  }
}
