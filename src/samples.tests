import ./code { Code }
import ./key { Key }
import ./palette { Palette }
import ./plain { words_of }

// The start is 001, then come A, B, a space and é, and 202 is spare.
pub fn small_key() -> Key {
  code = Code.of(words_of("001 002 101 102 112 202"), 3)
  Key.new(Palette.new(["red", "white", "blue"]), code, "AB é".char_list())
}
