// Turns a text that someone typed into a key's letters, by cleaning it and changing its case.
import unicode
import ./alphabet { LetterError }

// The letters that a new key needs for this text. They can't be invisible, though those of a key
// that's loaded can.
pub fn letters_to_carry(text: Str) -> List<Char> {
  claim if succeeds {
    every letter in result { not unicode.is_default_ignorable(letter) }
  }

  claim if succeeds {
    every letter in letters_for(result, text) { result.has(letter) }
  }

  letters = alphabet.distinct(clean(text).char_list())

  // If several characters can't be letters, an invisible one is named, as it's the hardest to find.
  unfit = letters.first_where(letter => unicode.is_default_ignorable(letter))
    else letters.first_where(letter => not unicode.is_printable(letter))
    else return letters
  fail LetterError.unfit(unfit)
}

// The letters to weave for a message. It's only cleaned if it can't be woven as it is, since a key
// may have words for characters that cleaning would drop or join.
pub fn letters_for(letters: [Char], message: Str) -> List<Char> {
  claim if can_weave(letters, message.char_list()) {
    is_woven_as(letters, message.char_list(), result)
  } else {
    is_woven_as(letters, clean(message).char_list(), result)
  }

  typed = match_case(letters, message)
  if typed.all(letter => letters.has(letter)) { typed } else { match_case(letters, clean(message)) }
}

// The characters of a message. One that the key only has in the other case is changed to that.
fn match_case(letters: [Char], message: Str) -> List<Char> {
  claim is_woven_as(letters, message.char_list(), result)

  message.char_list().map(typed => letter_for(letters, typed))
}

fn letter_for(letters: [Char], typed: Char) -> Char {
  claim may_weave_as(letters, typed, result)

  for form in [typed, unicode.upper_char(typed), unicode.lower_char(typed)] {
    if letters.has(form) { return form }
  }

  // A change of case can't always be undone. The capital of ς is Σ, whose small letter is σ.
  for letter in letters {
    if typed == unicode.upper_char(letter) or typed == unicode.lower_char(letter) { return letter }
  }

  typed
}

// The key has each character, in one case or the other.
spec fn can_weave(letters: [Char], message: [Char]) -> Bool {
  every typed in message {
    any letter in letters {
      letter == typed or is_case_of(letter, typed) or is_case_of(typed, letter)
    }
  }
}

spec fn is_woven_as(letters: [Char], message: [Char], woven: [Char]) -> Bool {
  woven.size == message.size
    and every at, typed in message { may_weave_as(letters, typed, woven[at]) }
}

// A character stays as it was typed, unless the key only has it in another case. Then it has to
// become such a letter of the key.
spec fn may_weave_as(letters: [Char], typed: Char, woven: Char) -> Bool {
  needs_other_case = not letters.has(typed)
    and any letter in letters { is_case_of(letter, typed) or is_case_of(typed, letter) }
  if needs_other_case {
    letters.has(woven) and (is_case_of(woven, typed) or is_case_of(typed, woven))
  } else {
    woven == typed
  }
}

spec fn is_case_of(form: Char, letter: Char) -> Bool {
  form == unicode.upper_char(letter) or form == unicode.lower_char(letter)
}

// Drops the selectors that ask for a character to be drawn as text or as an emoji, and joins
// accents to their letters. The selectors go first, since one would keep an accent from joining.
fn clean(text: Str) -> Text {
  unicode.nfc(text.replace("\u{fe0e}", "").replace("\u{fe0f}", ""))
}
