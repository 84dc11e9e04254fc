import ./plain { words_of }
import ./samples { small_checked_key, small_key }

fn rows_of(digits: Str) -> List<Colour> { words_of(digits).flat_map(word => word) }

test "a bracelet is the start word and then the letters" {
  expect weave(small_key(), "BA é".char_list()) == rows_of("001 101 002 102 112")
  expect weave(small_key(), []) == rows_of("001")
  expect weave(small_key(), "ABC".char_list()) fails UnknownLetter { letter: 'C' }
}

type LetterIndex = Size where it < 4

test "a loop that's cut at any row reads the same" (indexes: List<LetterIndex>) {
  key = each(small_key(), small_checked_key())
  message = indexes.map(index => key.letters[index])
  rows = weave(key, message)
  for at in 0..rows.size {
    expect read(key, rows[at..] + rows[..at])
      == Reading { message, start: (rows.size - at) % rows.size }
    expect woven_and_read(key, message, at) == message
  }
}

test "what isn't a bracelet is refused" {
  key = small_key()
  expect read(key, []) fails :no_start
  expect read(key, rows_of("001 00")) fails :partial_word
  expect read(key, rows_of("002 101")) fails :no_start
  expect read(key, rows_of("001 222")) fails :not_a_letter(3)
  expect read(key, rows_of("2 001 002 20")) fails :not_a_letter(7)  // 202 is spare.
  expect read(key, rows_of("001 002 001")) fails :not_a_letter(6)   // It has two starts.
}

test "a checked key's bracelet ends with its check word" {
  expect weave(small_checked_key(), []) == rows_of("001 002")
  expect weave(small_checked_key(), "BA é".char_list()) == rows_of("001 101 002 102 112 002")
  expect weave(small_checked_key(), "BB".char_list()) == rows_of("001 101 101 202")
}

test "a check word has to be there and be right, and only it may be spare" {
  key = small_checked_key()
  expect read(key, rows_of("001 101 101 202")).message == ['B', 'B']
  expect read(key, rows_of("001 101 101 {each("", "002", "222", "001")}")) fails :wrong_check
  expect read(key, rows_of("001")) fails :wrong_check
  expect read(key, rows_of("001 202 002")) fails :not_a_letter(3)
}

test "a checked bracelet with one wrong row is refused" (indexes: List<LetterIndex>, cut_at: u16) {
  key = small_checked_key()
  woven = weave(key, indexes.map(index => key.letters[index]))
  at = Int(cut_at) % woven.size
  for row in 0..woven.size {
    for shift in 1..3 {
      var rows = woven[at..] + woven[..at]
      rows[row] = (rows[row] + shift) % 3
      expect read(key, rows) fails _
    }
  }
}
