import ./alphabet { text_of }

test "a letter's case is only changed if the key needs that" {
  expect text_of(letters_for("AB é".char_list(), "ab Éx")) == "AB éx"
  expect text_of(letters_for(['a', 'A'], "aA")) == "aA"
}

test "a letter is found by its other case, even if that doesn't change back into it" {
  (letters, typed) = each(("φως", "ΦΩΣ"), ("kız", "KIZ"), ("İY", "iy"), ("AẞE", "aße"))
  expect text_of(letters_for(letters.char_list(), typed)) == letters
}

// That's every accented letter and Korean syllable, and signs such as the kelvin. Two kinds of
// space have another spelling too, but can't be letters.
test "however a character is spelled, it gets the same letters, and they weave each spelling" {
  for number in 0..0x110000 {
    character = "{Char.of(u32(number)) else continue}"
    apart = unicode.nfd(character)
    if apart == character or apart.chars.any(c => c.is_space()) { continue }

    letters = unicode.nfc(character).char_list()
    alphabet.check_letters(letters)
    for spelling in [character, apart, text_of(letters)] {
      expect letters_to_carry(spelling) == letters
      expect letters_for(letters, spelling) == letters
    }
  }
}
