import ./plain { words_of }
import ./samples { small_key }

fn Key.spare_words(self) -> [Word] { @code.words[@letters.size + 1..] }

test "the first word is the start, and those after the letters are spare" {
  key = small_key()
  expect key.start_word() == [0, 0, 1]
  expect key.letter_words() == words_of("002 101 102 112") and key.spare_words() == words_of("202")
}

test "letters have to fit, differ and be printable" {
  key = small_key()
  expect Key.new(key.palette, key.code, "ABCDE".char_list()).spare_words().is_empty()
  expect Key.new(key.palette, key.code, "ABCDEF".char_list()) fails :too_few_words(7, 6)
  expect Key.new(key.palette, key.code, "ABA".char_list()) fails :repeated_letter('A')
  expect Key.new(key.palette, key.code, "A\n".char_list()) fails :unprintable('\n')
}

test "a small code gets the commonest letters" {
  expect usual_letters(1).is_empty()
  expect usual_letters(6) == " AEOT".char_list()
  expect usual_letters(28) == " ABCDEFGHIJKLMNOPQRSTUVWXYZ".char_list()
  expect usual_letters(1000) == in_order.char_list() and in_order.size == by_usefulness.size
}

test "a letter's case is only changed if the key needs that" {
  key = small_key()
  expect text_of(key.letters_for("ab Éx")) == "AB éx"
  expect text_of(Key.new(key.palette, key.code, ['a', 'A']).letters_for("aA")) == "aA"
  expect key.lacking("A\txBx") == "U+0009 x"
}

test "a letter is found by its other case, even if that doesn't change back into it" {
  (letters, typed) = each(("φως", "ΦΩΣ"), ("kız", "KIZ"), ("İY", "iy"), ("AẞE", "aße"))
  key = Key.new(small_key().palette, small_key().code, letters.char_list())
  expect text_of(key.letters_for(typed)) == letters
}

expect letters_in("Anna ♥ Bob") == "Ana ♥Bob".char_list()
expect ['x', ' ', '\t'].map(letter => label(letter)) == ["x", "space", "U+0009"]

// That's every accented letter and Korean syllable, and signs such as the kelvin. Two kinds of
// space have another spelling too, but can't be letters.
test "however a character is spelled, it gets the same letters, and they weave each spelling" {
  sample = small_key()
  for number in 0..0x110000 {
    character = "{Char.of(u32(number)) else continue}"
    apart = unicode.nfd(character)
    if apart == character or apart.chars.any(c => c.is_space()) { continue }

    letters = unicode.nfc(character).char_list()
    key = Key.new(sample.palette, sample.code, letters_to_carry(character))
    for spelling in [character, apart, text_of(letters)] {
      expect letters_to_carry(spelling) == letters
      expect key.letters_for(spelling) == letters
    }
  }
}

test "words are numbered in dictionary order, with the spare ones and without the start" {
  code = Code.of(words_of("102 202 001 112 101 002"), 3)
  key = Key.new(small_key().palette, code, ['X', 'Y', 'Z'], is_checked: true)
  expect key.letters.map(letter => key.number_of(letter)) == [5, 1, 4]
  expect List.filled_by(6, total => copy key.check_word(total))
    == words_of("001 002 101 112 202 001")
}

test "a checked key needs a word besides the start, though it needs no letter" {
  palette = small_key().palette
  expect Key.new(palette, Code.of([[0]], 1), [], is_checked: true) fails :no_check_word
  expect Key.new(palette, Code.of([[0], [1]], 1), [], is_checked: true).check_word(0) == [1]
}
