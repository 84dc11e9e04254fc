// The words of one length, as numbers, and their families of rotations.
//
// A word laid twice end to end hides all of its rotations, so a comma-free code has at most one
// word from each family. A word that repeats a shorter one, such as 0101, hides itself, and belongs
// to no family.
import ./code { Colour, Length, Word }

// A word's colours, as the digits of a number whose base is the number of colours.
pub type WordId = u32
pub type FamilyId = u32

// The search keeps tables with an entry for every possible word, so it has to stop somewhere.
pub const max_words = 1 << 22

pub type ColourCount = Size where it >= 2
pub data TooManyWords {}

pub TooManyWords is Shown {
  fn text(self) -> Text {
    "there are over {max_words.with_commas()} possible words: use fewer colours or fewer rows"
  }
}

pub type Families {
  pub readonly colours: ColourCount,
  pub readonly length: Length,
  // powers[n] is the number of ways to colour n rows, for n up to the length of a word.
  pub readonly powers: List<u32>,
  // The words of each family in turn.
  members: List<WordId> = [],
}

pub fn Families.new(colours: ColourCount, length: Length) -> Families {
  var powers: List<u32> = [1], word_count = 1
  for _ in 0..length {
    if colours > max_words / word_count { fail TooManyWords {} }
    word_count *= colours
    powers.push(u32(word_count))
  }

  var families = Families { colours, length, powers }
  families.members.reserve(word_count)
  for word in 0..families.word_count() {
    if families.leads_family(WordId(word)) { families.add_family(WordId(word)) }
  }

  families
}

pub fn Families.count(self) -> Size { @members.size / @length }

pub fn Families.word_count(self) -> Size { @powers[@length] }

// Every word of every family.
pub fn Families.candidates(self) -> [WordId] { @members }

pub inline fn Families.words_in(self, family: FamilyId) -> [WordId] {
  start = Int(family) * @length
  @members[start..start + @length]
}

pub fn Families.spell(self, word: WordId) -> Word {
  List.filled_by(@length, row => Colour(Int(word / @powers[@length - 1 - row]) % @colours))
}

// Moves the word's first rows to its end.
pub fn Families.rotated(self, word: WordId, rows: Size) -> WordId {
  rest = @powers[@length - rows]
  (word % rest) * @powers[rows] + word / rest
}

// A family is led by its smallest word. A word that repeats itself ties with one of its rotations.
fn Families.leads_family(self, word: WordId) -> Bool {
  for rows in 1..@length {
    if @rotated(word, rows) <= word { return false }
  }

  true
}

fn Families.add_family(edit self, leader: WordId) {
  for rows in 0..@length { @members.push(@rotated(leader, rows)) }
}
