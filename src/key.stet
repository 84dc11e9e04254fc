// A key gives meanings to a code's words. The first marks the start of a message, the next ones are
// letters, and any others are spare. A checked key also gives each message a check word.
import ./alphabet { are_letters, check_letters }
import ./code { Code, Word, uses_only }
import ./palette { Palette }

pub type Key {
  pub readonly palette: Palette,
  pub readonly code: Code,
  pub readonly letters: List<Char>,
  pub readonly is_checked: Bool,
  // All the words but the start, in dictionary order. A key that isn't checked numbers none.
  pub readonly numbered: List<Word>,
  // Where each letter's word is among those, counting from 1.
  numbers: Map<Char, Size>,
}
  claim @letters.size < @code.words.size
  claim are_letters(@letters)
  claim every word in @code.words { uses_only(word, @palette.names.size) }
  claim if @is_checked {
    @code.words.size > 1 and @numbered == @code.words[1..].sorted()
  }
  claim every word in @numbered { @code.words.has(word) and word != @code.words[0] }
  claim every i in 0..@numbered.size {
    every j in 0..i { @numbered[i] != @numbered[j] }
  }
  claim every index, letter in @letters {
    if @is_checked {
      @numbers.get(letter) is some(number) and @numbered.get(number - 1) == @code.words[index + 1]
    }
  }

pub type KeyError = too_few_words(needed: Int, found: Int) | no_check_word

pub KeyError is Shown {
  fn text(self) -> Text {
    match self {
      :too_few_words(needed, found) =>
        "the letters and the start need {needed} words, but the code has {found}"
      :no_check_word => "a checked key needs a word besides the start"
    }
  }
}

pub fn Key.new(
  take palette: Palette,
  take code: Code,
  take letters: List<Char>,
  is_checked: Bool = false,
) -> Key {
  proved require every word in code.words { uses_only(word, palette.names.size) }
  claim succeeds
    == ((old letters).size < (old code).words.size
      and are_letters(old letters)
      and (not is_checked or (old code).words.size > 1))
  claim if succeeds {
    identical(result.palette, old palette)
      and result.code == old code
      and result.letters == old letters
      and result.is_checked == is_checked
  }

  if letters.size >= code.words.size {
    fail KeyError.too_few_words(letters.size + 1, code.words.size)
  }

  check_letters(letters)
  if not is_checked {
    return Key { palette, code, letters, is_checked, numbered: [], numbers: Map() }
  }

  if code.words.size == 1 { fail KeyError.no_check_word }
  numbered = code.words[1..].sorted()
  var numbers = Map<Char, Size>()
  for index, letter in letters {
    numbers[letter] = position_of(code.words[index + 1], numbered) + 1
  }

  Key { palette, code, letters, is_checked, numbered, numbers }
}

fn position_of(word: Word, sorted: [Word]) -> Size {
  proved require sorted.is_sorted() and sorted.has(word)
  claim result < sorted.size and sorted[result] == word

  sorted.partition_point(other => other < word)
}

pub fn Key.start_word(self) -> read Word { @code.words[0] }

// The letters' words, in the same order.
pub fn Key.letter_words(self) -> [Word] { @code.words[1..@letters.size + 1] }

// How many check words each bracelet has.
pub fn Key.check_count(self) -> Size {
  if @is_checked { 1 } else { 0 }
}

// What a letter adds to the total that chooses the check word. Only a checked key's letters count.
pub fn Key.number_of(self, letter: Char) -> Size { @numbers.get(letter) else 0 }

pub fn Key.total_of(self, message: [Char]) -> Int { message.sum(letter => @number_of(letter)) }

// The check word of a message whose letters' numbers add up to this.
pub fn Key.check_word(self, total: Int) -> read Word {
  require @is_checked, total >= 0

  @numbered[total % @numbered.size]
}

// The characters that have no word, each given once.
pub fn Key.lacking(self, message: [Char]) -> List<Char> {
  alphabet.distinct(message).filter(letter => not @letters.has(letter))
}
