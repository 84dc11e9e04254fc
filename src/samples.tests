// Keys and loops that the tests of several modules share.
import random
import sim
import ./alphabet
import ./code { Code, Colour }
import ./edits { Edit }
import ./families { Families, FamilyId, WordId }
import ./key { Key }
import ./palette { Palette }
import ./plain { words_of }
import ./reference/repairs as reference { PlainKey }
import ./search

// The start is 001, then come A, B, a space and é, and 202 is spare.
pub fn small_key() -> Key {
  code = Code.of(words_of("001 002 101 102 112 202"), 3)
  Key.new(Palette.new(["red", "white", "blue"]), code, "AB é".char_list())
}

// Its words are numbered from 1 for A to 5 for the spare one.
pub fn small_checked_key() -> Key {
  key = small_key()
  Key.new(key.palette, key.code, key.letters, is_checked: true)
}

// The program's own form of a slow model's key.
pub fn key_of(model: PlainKey) -> Key {
  palette = Palette.new(List.filled_by(model.colours, colour => "c{colour}"))
  Key.new(palette, Code.of(model.words, model.words[0].size), model.letters, model.is_checked)
}

// Any of a designed code's words may be the start, and any number of them may be spare.
pub fn drawn_key(edit rng: random.Rng) -> PlainKey {
  (colours, length) = sim.one_of([(5, 1), (4, 2), (3, 3), (4, 3), (3, 4), (2, 5)])
  var words = search.find_code(Families.new(colours, length), 100).code.words
  rng.shuffle(edit words)
  letters = alphabet.usual_letters(2 + rng.below(words.size - 1))
  PlainKey { colours, words, letters, is_checked: rng.below(2) == 0 }
}

// Gives a loop one wrong, missing or extra row, and then cuts it anywhere.
pub fn with_drawn_slip(rows: [Colour], colours: Size, edit rng: random.Rng) -> List<Colour> {
  colour = rng.below(colours)
  slip = [Edit.change(colour), :take_out, :add(colour)][rng.below(3)]
  slipped = slip.apply(rows, rng.below(rows.size))
  at = rng.below(slipped.size + 1)
  slipped[at..] + slipped[..at]
}

// How many words there are, including those in no family.
pub fn word_count(families: Families) -> Size { families.powers[families.length] }

pub fn family_with(families: Families, word: WordId) -> FamilyId {
  FamilyId((families.candidates().find(word) else panic("it's in no family")) / families.length)
}
