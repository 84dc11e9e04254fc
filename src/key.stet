// A key gives meanings to a code's words. The first marks the start of a message, the next ones are
// letters, and any others are spare. A checked key also gives each message a check word.
import unicode
import ./code { Code, Word, uses_only }
import ./invisible { code_point }
import ./palette { Palette }

pub type Key {
  pub readonly palette: Palette,
  pub readonly code: Code,
  pub readonly letters: List<Char>,
  pub readonly is_checked: Bool,
  // All the words but the start, in dictionary order. A key that isn't checked numbers none.
  pub readonly numbered: List<Word>,
  // Where each letter's word is among those, counting from 1.
  numbers: Map<Char, Size>,
}
  claim @letters.size < @code.words.size
  claim are_letters(@letters)
  claim every word in @code.words { uses_only(word, @palette.names.size) }
  claim if @is_checked {
    @code.words.size > 1 and @numbered == @code.words[1..].sorted()
  }
  claim every word in @numbered { @code.words.has(word) and word != @code.words[0] }
  claim every i in 0..@numbered.size {
    every j in 0..i { @numbered[i] != @numbered[j] }
  }
  claim every index, letter in @letters {
    if @is_checked {
      @numbers.get(letter) is some(number) and @numbered.get(number - 1) == @code.words[index + 1]
    }
  }

pub spec fn are_letters(letters: [Char]) -> Bool {
  (every letter in letters { unicode.is_printable(letter) }) and every i in 0..letters.size {
    every j in 0..i { letters[i] != letters[j] }
  }
}

pub type KeyError =
  | too_few_words(needed: Int, found: Int)
  | no_check_word
  | repeated_letter(Char)
  | unprintable(Char)
  | invisible(Char)

pub KeyError is Shown {
  fn text(self) -> Text {
    match self {
      :too_few_words(needed, found) =>
        "the letters and the start need {needed} words, but the code has {found}"
      :no_check_word => "a checked key needs a word besides the start"
      :repeated_letter(letter) => "{label(letter)} has two words"
      :unprintable(letter) => "{label(letter)} can't be a letter, since it can't be printed"
      :invisible(letter) => "{code_point(letter)} can't be a letter, since it's invisible"
    }
  }
}

const in_order = " ABCDEFGHIJKLMNOPQRSTUVWXYZ0123456789.,!?'-&:()♥"
const by_usefulness = " ETAOINSHRDLCUMWFGYPBVKJXQZ♥.!?,'0123456789-&:()"

pub fn Key.new(
  take palette: Palette,
  take code: Code,
  take letters: List<Char>,
  is_checked: Bool = false,
) -> Key {
  proved require every word in code.words { uses_only(word, palette.names.size) }
  claim succeeds
    == ((old letters).size < (old code).words.size
      and are_letters(old letters)
      and (not is_checked or (old code).words.size > 1))
  claim if succeeds {
    identical(result.palette, old palette)
      and result.code == old code
      and result.letters == old letters
      and result.is_checked == is_checked
  }

  if letters.size >= code.words.size {
    fail KeyError.too_few_words(letters.size + 1, code.words.size)
  }

  check_letters(letters)
  if not is_checked {
    return Key { palette, code, letters, is_checked, numbered: [], numbers: Map() }
  }

  if code.words.size == 1 { fail KeyError.no_check_word }
  numbered = code.words[1..].sorted()
  var numbers = Map<Char, Size>()
  for index, letter in letters {
    numbers[letter] = position_of(code.words[index + 1], numbered) + 1
  }

  Key { palette, code, letters, is_checked, numbered, numbers }
}

fn position_of(word: Word, sorted: [Word]) -> Size {
  proved require sorted.is_sorted() and sorted.has(word)
  claim result < sorted.size and sorted[result] == word

  sorted.partition_point(other => other < word)
}

fn check_letters(letters: [Char]) {
  claim succeeds == are_letters(letters)

  var seen = Set<Char>()
  for at, letter in letters {
    invariant are_letters(letters[..at])
    invariant every other: Char { seen.has(other) == letters[..at].has(other) }

    if not unicode.is_printable(letter) { fail KeyError.unprintable(letter) }
    if not seen.add(letter) { fail KeyError.repeated_letter(letter) }
  }
}

// The letters that a new key needs for this text. They can't be invisible, though those of a key
// that's loaded can.
pub fn letters_to_carry(text: Str) -> List<Char> {
  claim if succeeds {
    every letter in result { not unicode.is_default_ignorable(letter) }
  }

  claim every key: Key {
    if succeeds and key.letters == result {
      every letter in key.letters_for(text) { key.letters.has(letter) }
    }
  }

  letters = letters_in(clean(text))
  if letters.first_where(letter => unicode.is_default_ignorable(letter)) is some(unseen) {
    if not unicode.is_printable(unseen) { fail KeyError.unprintable(unseen) }
    fail KeyError.invisible(unseen)
  }

  check_letters(letters)
  letters
}

// Drops the selectors that ask for a character to be drawn as text or as an emoji, and joins
// accents to their letters. The selectors go first, since one would keep an accent from joining.
fn clean(text: Str) -> Text {
  unicode.nfc(text.replace("\u{fe0e}", "").replace("\u{fe0f}", ""))
}

pub fn Key.start_word(self) -> read Word { @code.words[0] }

// The letters' words, in the same order.
pub fn Key.letter_words(self) -> [Word] { @code.words[1..@letters.size + 1] }

// How many check words each bracelet has.
pub fn Key.check_count(self) -> Size {
  if @is_checked { 1 } else { 0 }
}

// What a letter adds to the total that chooses the check word. Only a checked key's letters count.
pub fn Key.number_of(self, letter: Char) -> Size { @numbers.get(letter) else 0 }

pub fn Key.total_of(self, message: [Char]) -> Int { message.sum(letter => @number_of(letter)) }

// The check word of a message whose letters' numbers add up to this.
pub fn Key.check_word(self, total: Int) -> read Word {
  require @is_checked, total >= 0

  @numbered[total % @numbered.size]
}

// The letters to weave for a message. It's only cleaned if it can't be woven as it is, since a key
// may have words for characters that cleaning would drop or join.
pub fn Key.letters_for(self, message: Str) -> List<Char> {
  claim if @can_weave(message.char_list()) {
    @is_woven_as(message.char_list(), result)
  } else {
    @is_woven_as(clean(message).char_list(), result)
  }

  typed = @match_case(message)
  if typed.all(letter => @letters.has(letter)) { typed } else { @match_case(clean(message)) }
}

// The characters of a message. One that the key only has in the other case is changed to that.
fn Key.match_case(self, message: Str) -> List<Char> {
  claim @is_woven_as(message.char_list(), result)

  message.char_list().map(typed => @letter_for(typed))
}

fn Key.letter_for(self, typed: Char) -> Char {
  claim @may_weave_as(typed, result)

  for form in [typed, unicode.upper_char(typed), unicode.lower_char(typed)] {
    if @letters.has(form) { return form }
  }

  // A change of case can't always be undone. The capital of ς is Σ, whose small letter is σ.
  for letter in @letters {
    if typed == unicode.upper_char(letter) or typed == unicode.lower_char(letter) { return letter }
  }

  typed
}

// The key has each character, in one case or the other.
spec fn Key.can_weave(self, message: [Char]) -> Bool {
  every typed in message {
    any letter in @letters {
      letter == typed or is_case_of(letter, typed) or is_case_of(typed, letter)
    }
  }
}

spec fn Key.is_woven_as(self, message: [Char], woven: [Char]) -> Bool {
  woven.size == message.size and every at, typed in message { @may_weave_as(typed, woven[at]) }
}

// A character stays as it was typed, unless the key only has it in another case. Then it has to
// become such a letter of the key.
spec fn Key.may_weave_as(self, typed: Char, woven: Char) -> Bool {
  needs_other_case = not @letters.has(typed)
    and any letter in @letters { is_case_of(letter, typed) or is_case_of(typed, letter) }
  if needs_other_case {
    @letters.has(woven) and (is_case_of(woven, typed) or is_case_of(typed, woven))
  } else {
    woven == typed
  }
}

spec fn is_case_of(form: Char, letter: Char) -> Bool {
  form == unicode.upper_char(letter) or form == unicode.lower_char(letter)
}

// The characters of the text that have no word.
pub fn Key.lacking(self, text: Str) -> Text {
  letters_in(text).filter(letter => not @letters.has(letter)).map(letter => label(letter)).join(" ")
}

// The most useful letters for English that a code of this size has room for.
pub fn usual_letters(word_count: Size) -> List<Char> {
  fitting = by_usefulness.char_list().first_items(max(word_count - 1, 0))
  in_order.char_list().filter(letter => fitting.has(letter))
}

// The different characters of a text, in the order that they first appear.
pub fn letters_in(text: Str) -> List<Char> { Set.of(text.char_list()).into_list() }

pub fn text_of(letters: [Char]) -> Text {
  var text = ""
  for letter in letters { text.push_char(letter) }
  text
}

// How a letter is shown where it stands alone.
pub fn label(letter: Char) -> Text {
  if letter == ' ' { return "space" }
  if unicode.is_printable(letter) { "{letter}" } else { code_point(letter) }
}
