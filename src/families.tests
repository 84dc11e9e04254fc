import ./samples { family_with, word_count }
import ./plain { words_of }

fn family_count(colours: ColourCount, length: Length) -> Int {
  Families.new(colours, length).count()
}

// These are the values of Moreau's formula for necklaces that don't repeat themselves.
test family_count {
  5, 1  => 5
  5, 2  => 10
  4, 3  => 20
  2, 4  => 3
  4, 4  => 60
  3, 6  => 116
  2, 12 => 335
}

test "a family is the rotations of one word" {
  families = Families.new(3, 4)
  family = family_with(families, 1 * 27 + 2 * 9)
  expect families.words_in(family).map(word => families.spell(word))
    == words_of("0012 0120 1200 2001")
}

test "every word that doesn't repeat itself is in exactly one family" {
  colours = each(2, 3)
  families = Families.new(colours, each(1..=6))
  for id in 0..word_count(families) {
    word = families.spell(WordId(id))
    var repeats = false
    for rows in 1..word.size {
      if word[rows..] + word[..rows] == word { repeats = true }
    }

    expect families.candidates().count(other => other == id) == if repeats { 0 } else { 1 }
    if not repeats {
      expect families.words_in(family_with(families, WordId(id))).has(WordId(id))
    }
  }
}

test "a size that's too large is refused before anything is built" {
  expect Families.new(2, 23) fails TooManyWords {}
  expect Families.new(2049, 2) fails TooManyWords {}
  expect Families.new(1 << 56, 1 << 56) fails TooManyWords {}
}
