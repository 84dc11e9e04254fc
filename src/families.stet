// The words of one length, as numbers, and their families of rotations.
//
// A word laid twice end to end hides all of its rotations, so a comma-free code has at most one
// word from each family. A word that repeats a shorter one, such as 0101, hides itself, and belongs
// to no family.
import ./code { Colour, Length, Word, is_code_in, is_upper_bound, uses_only }

part proofs/families

// A word's colours, as the digits of a number whose base is the number of colours.
pub type WordId = u32
pub type FamilyId = u32

// The search keeps tables with an entry for every possible word, so it has to stop somewhere.
pub const max_words = 1 << 22

pub type ColourCount = Size where it >= 2
pub data TooManyWords {}

pub TooManyWords is Shown {
  fn text(self) -> Text {
    "there are over {max_words.with_commas()} possible words: use fewer colours or fewer rows"
  }
}

pub type Families {
  pub readonly colours: ColourCount,
  pub readonly length: Length,
  // powers[n] is the number of ways to colour n rows, for n up to the length of a word.
  pub readonly powers: List<u32>,
  // The words of each family in turn.
  members: List<WordId>,
  // The smallest word of each family.
  leaders: ProofOnly<List<WordId>>,
}
  claim are_powers(@powers, @colours, @length)
  claim are_rotations(@members, @leaders, @powers, @length)
  // No family is left out.
  claim every word in 0..@powers[@length] {
    if is_leader(@powers, @length, word) {
      any leader in @leaders { leader == word }
    }
  }

pub fn Families.new(colours: ColourCount, length: Length) -> Families {
  claim succeeds == (Int(colours).power(length) <= max_words)
  claim if succeeds { result.colours == colours and result.length == length }

  powers = powers_of(colours, length)
  var members = List<WordId>()
  spec var leaders = List<WordId>()
  members.reserve(powers[length])
  for word in 0..powers[length] {
    invariant are_rotations(members, leaders, powers, length)

    if not leads_family(powers, length, word) { continue }
    spec before = members
    for rows in 0..length {
      invariant members.size == before.size + rows and members[..before.size] == before
      invariant every done in 0..rows {
        members[before.size + done] == rotated_number(powers, length, word, done)
      }

      members.push(rotated(powers, length, word, rows))
    }

    spec leaders = leaders + [word]
  }

  Families { colours, length, powers, members, leaders: proof_only(leaders) }
}

fn powers_of(colours: ColourCount, length: Length) -> List<u32> {
  claim succeeds == (Int(colours).power(length) <= max_words)
  claim if succeeds { are_powers(result, colours, length) }

  var powers: List<u32> = [1], word_count = 1
  for rows in 0..length {
    proof power_grows_with_exponent(colours, rows + 1, length)
    if colours > max_words / word_count { fail TooManyWords {} }
    word_count *= colours
    powers.push(u32(word_count))
  }

  powers
}

pub fn Families.count(self) -> Size { @members.size / @length }

// No code has more words than there are families.
pub proof fn count_is_upper_bound(families: Families) {
  claim is_upper_bound(families.count(), families.colours, families.length)

  prove every words: List<Word> {
    if is_code_in(words, families.colours, families.length) { words.size <= families.count() }
  } by {
    one_from_each_family(families, words)
    pigeonhole_in_range(words, word => families.family_of(word), 0, families.count())
  }
}

// Every word of every family.
pub fn Families.candidates(self) -> [WordId] { @members }

pub inline fn Families.words_in(self, family: FamilyId) -> [WordId] {
  start = Int(family) * @length
  @members[start..start + @length]
}

pub fn Families.spell(self, word: WordId) -> Word {
  claim result.size == @length and uses_only(result, @colours)
  claim @spells(word, result)

  List.filled_by(@length, row => Colour(Int(word / @powers[@length - 1 - row]) % @colours))
}

// The words of each family, in the order of their rotations.
pub fn Families.spell_all(self) -> List<List<Word>> {
  claim @is_listed_by(result)

  List.filled_by(@count(), family => @words_in(FamilyId(family)).map(word => @spell(word)))
}

// Moves the word's first rows to its end.
fn rotated(powers: [u32], length: Length, word: WordId, rows: Size) -> WordId {
  rest = powers[length - rows]
  (word % rest) * powers[rows] + word / rest
}

// A family is led by its smallest word. A word that repeats itself ties with one of its rotations.
fn leads_family(powers: [u32], length: Length, word: WordId) -> Bool {
  proved require powers.size == length + 1
  claim result == is_leader(powers, length, word)

  for rows in 1..length {
    if rotated(powers, length, word, rows) <= word { return false }
  }

  true
}
