import ./plain { words_of }
import ./samples { small_key }

fn Key.spare_words(self) -> [Word] { @code.words[@letters.size + 1..] }

test "the first word is the start, and those after the letters are spare" {
  key = small_key()
  expect key.start_word() == [0, 0, 1]
  expect key.letter_words() == words_of("002 101 102 112") and key.spare_words() == words_of("202")
}

test "letters have to fit, differ and be printable" {
  key = small_key()
  expect Key.new(key.palette, key.code, "ABCDE".char_list()).spare_words().is_empty()
  expect Key.new(key.palette, key.code, "ABCDEF".char_list()) fails :too_few_words(7, 6)
  expect Key.new(key.palette, key.code, "ABA".char_list()) fails :repeated_letter('A')
  expect Key.new(key.palette, key.code, "A\n".char_list()) fails :unfit('\n')
}

test "the letters that a key lacks are each named once" {
  expect small_key().lacking("A\txBx".char_list()) == ['\t', 'x']
}

test "words are numbered in dictionary order, with the spare ones and without the start" {
  code = Code.of(words_of("102 202 001 112 101 002"), 3)
  key = Key.new(small_key().palette, code, ['X', 'Y', 'Z'], is_checked: true)
  expect key.letters.map(letter => key.number_of(letter)) == [5, 1, 4]
  expect List.filled_by(6, total => copy key.check_word(total))
    == words_of("001 002 101 112 202 001")
}

test "a checked key needs a word besides the start, though it needs no letter" {
  palette = small_key().palette
  expect Key.new(palette, Code.of([[0]], 1), [], is_checked: true) fails :no_check_word
  expect Key.new(palette, Code.of([[0], [1]], 1), [], is_checked: true).check_word(0) == [1]
}
