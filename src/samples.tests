import ./code { Code }
import ./families { Families, FamilyId, WordId }
import ./key { Key }
import ./palette { Palette }
import ./plain { words_of }
import ./reference/repairs as reference { PlainKey }

// The start is 001, then come A, B, a space and é, and 202 is spare.
pub fn small_key() -> Key {
  code = Code.of(words_of("001 002 101 102 112 202"), 3)
  Key.new(Palette.new(["red", "white", "blue"]), code, "AB é".char_list())
}

// Its words are numbered from 1 for A to 5 for the spare one.
pub fn checked_key() -> Key {
  key = small_key()
  Key.new(key.palette, key.code, key.letters, is_checked: true)
}

pub fn key_of(model: PlainKey) -> Key {
  palette = Palette.new(List.filled_by(model.colours, colour => "c{colour}"))
  Key.new(palette, Code.of(model.words, model.words[0].size), model.letters, model.is_checked)
}

pub fn family_with(families: Families, word: WordId) -> FamilyId {
  FamilyId((families.candidates().find(word) else panic("it's in no family")) / families.length)
}
