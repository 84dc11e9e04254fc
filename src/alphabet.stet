// Which characters can be a key's letters, which it usually gets, and how they're shown.
import unicode
import ./invisible { code_point }

pub spec fn are_letters(letters: [Char]) -> Bool {
  (every letter in letters { unicode.is_printable(letter) }) and every i in 0..letters.size {
    every j in 0..i { letters[i] != letters[j] }
  }
}

pub type LetterError =
  | repeated_letter(Char)
  | unfit(Char)  // It can't be printed, or it's invisible.

pub LetterError is Shown {
  fn text(self) -> Text {
    match self {
      :repeated_letter(letter) => "{label(letter)} has two words"
      // One that's both, such as U+200B, is called unprintable, as it is when a key is loaded.
      :unfit(letter) if unicode.is_printable(letter) =>
        "{code_point(letter)} can't be a letter, since it's invisible"
      :unfit(letter) => "{code_point(letter)} can't be a letter, since it can't be printed"
    }
  }
}

pub fn check_letters(letters: [Char]) {
  claim succeeds == are_letters(letters)

  var seen = Set<Char>()
  for at, letter in letters {
    invariant are_letters(letters[..at])
    invariant every other: Char { seen.has(other) == letters[..at].has(other) }

    if not unicode.is_printable(letter) { fail LetterError.unfit(letter) }
    if not seen.add(letter) { fail LetterError.repeated_letter(letter) }
  }
}

pub const a_to_z = "ABCDEFGHIJKLMNOPQRSTUVWXYZ".char_list()

const in_order = " ABCDEFGHIJKLMNOPQRSTUVWXYZ0123456789.,!?'-&:()♥"
const by_usefulness = " ETAOINSHRDLCUMWFGYPBVKJXQZ♥.!?,'0123456789-&:()"

// The most useful letters for English that a code of this size has room for.
pub fn usual_letters(word_count: Size) -> List<Char> {
  fitting = by_usefulness.char_list().first_items(max(word_count - 1, 0))
  in_order.char_list().filter(letter => fitting.has(letter))
}

// The different characters of a message, in the order that they first appear.
pub fn distinct(message: [Char]) -> List<Char> { Set.of(message).into_list() }

pub fn text_of(letters: [Char]) -> Text {
  var text = ""
  for letter in letters { text.push_char(letter) }
  text
}

// How a letter is shown where it stands alone.
pub fn label(letter: Char) -> Text {
  if letter == ' ' { return "space" }
  if unicode.is_printable(letter) { "{letter}" } else { code_point(letter) }
}
