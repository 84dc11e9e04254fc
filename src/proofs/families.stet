// Why each word of a code is in a family, and no two are in the same one.
part of families

spec fn are_powers(powers: [u32], colours: Int, length: Int) -> Bool {
  powers.size == length + 1 and every rows in 0..powers.size { powers[rows] == colours.power(rows) }
}

spec fn rotated_number(powers: [u32], length: Int, word: Int, rows: Int) -> Int {
  if not (0 <= rows <= length < powers.size) or powers[length - rows] == 0 { return word }
  (word % powers[length - rows]) * powers[rows] + word / powers[length - rows]
}

spec fn is_leader(powers: [u32], length: Int, word: Int) -> Bool {
  every rows in 1..length { rotated_number(powers, length, word, rows) > word }
}

// Says that the members are the rotations of each leader in turn.
spec fn are_rotations(members: [WordId], leaders: [WordId], powers: [u32], length: Int) -> Bool {
  members.size == leaders.size * length and every family, leader in leaders {
    every rows in 0..length {
      member(members, length, family, rows) == rotated_number(powers, length, leader, rows)
    }
  }
}

spec fn member(members: [WordId], length: Int, family: Int, rows: Int) -> Int {
  at = family * length + rows
  if 0 <= at < members.size { members[at] } else { -1 }
}

// The number whose digits are these rows.
spec fn number_of(rows: [Colour], colours: Int) -> Int {
  last = rows.last() else return 0
  number_of(rows[..rows.size - 1], colours) * colours + last
}

proof fn number_fits(rows: [Colour], colours: Int) {
  require colours >= 2, uses_only(rows, colours)
  claim 0 <= number_of(rows, colours) < colours.power(rows.size)

  if rows.size > 0 { number_fits(rows[..rows.size - 1], colours) }
}

proof fn number_joins(head: [Colour], tail: [Colour], colours: Int) {
  claim number_of(head + tail, colours)
    == number_of(head, colours) * colours.power(tail.size) + number_of(tail, colours)

  if tail.size > 0 { number_joins(head, tail[..tail.size - 1], colours) }
}

// Dividing a word's number by a power cuts it into a head and a tail.
proof fn number_cuts(word: [Colour], rows: Int, colours: Int) {
  require colours >= 2, uses_only(word, colours), 0 <= rows <= word.size
  claim number_of(word, colours) / colours.power(word.size - rows)
    == number_of(word[..rows], colours)
  claim number_of(word, colours) % colours.power(word.size - rows)
    == number_of(word[rows..], colours)

  number_joins(word[..rows], word[rows..], colours)
  number_fits(word[rows..], colours)
}

// Says that these rows are the digits of this number.
pub spec fn Families.spells(self, number: Int, word: [Colour]) -> Bool {
  word.size == @length and every row in 0..@length { word[row] == @digit(number, row) }
}

spec fn Families.digit(self, number: Int, row: Int) -> Int {
  number / Int(@colours).power(@length - 1 - row) % @colours
}

proof fn number_spells(families: Families, word: [Colour]) {
  require word.size == families.length, uses_only(word, families.colours)
  claim families.spells(number_of(word, families.colours), word)

  colours = Int(families.colours)
  prove every row in 0..word.size {
    word[row] == families.digit(number_of(word, colours), row)
  } by {
    number_cuts(word, row + 1, colours)
    number_fits(word[..row], colours)
  }
}

spec fn rotation(word: [Colour], rows: Int) -> [Colour] {
  claim result.size == word.size

  if 0 <= rows <= word.size { word[rows..] + word[..rows] } else { word }
}

proof fn rotate_twice(word: [Colour], first: Int, second: Int) {
  require 0 <= first <= word.size, 0 <= second <= word.size
  claim rotation(rotation(word, first), second) == rotation(
    word,
    (if first + second < word.size { first + second } else { first + second - word.size }),
  )
}

proof fn number_rotates(families: Families, word: [Colour], rows: Int) {
  require word.size == families.length, uses_only(word, families.colours), 0 <= rows <= word.size
  claim uses_only(rotation(word, rows), families.colours)
  claim rotated_number(families.powers, word.size, number_of(word, families.colours), rows)
    == number_of(rotation(word, rows), families.colours)

  number_cuts(word, rows, families.colours)
  number_joins(word[rows..], word[..rows], families.colours)
}

// This is the step that needs the code to be comma-free: a word laid twice hides its rotations.
proof fn no_rotation(words: [Word], word: [Colour], rows: Int) {
  require code.is_code(words, word.size), words.has(word), 0 < rows < word.size
  claim not words.has(rotation(word, rows))
}

// Which of the word's rotations, up to the one by `last` rows, has the smallest number.
spec fn lowest_rotation(word: [Colour], colours: Int, last: Int) -> Int {
  decreases last
  claim 0 <= result <= max(last, 0)
  claim every rows in 0..last + 1 {
    number_of(rotation(word, result), colours) <= number_of(rotation(word, rows), colours)
  }

  if last <= 0 { return 0 }
  earlier = lowest_rotation(word, colours, last - 1)
  if number_of(rotation(word, last), colours) < number_of(rotation(word, earlier), colours) {
    last
  } else {
    earlier
  }
}

spec fn Families.leader_of(self, word: [Colour]) -> [Colour] {
  rotation(word, lowest_rotation(word, @colours, @length - 1))
}

pub spec fn Families.family_of(self, word: [Colour]) -> Int {
  opaque
  @leaders.find_where(leader => leader == number_of(@leader_of(word), @colours)) else -1
}

// How far the leader has to be rotated to give this word.
pub spec fn Families.rotation_of(self, word: [Colour]) -> Int {
  opaque
  rows = lowest_rotation(word, @colours, @length - 1)
  if rows == 0 { 0 } else { @length - rows }
}

proof fn leader_leads(families: Families, words: [Word], word: [Colour]) {
  require is_code_in(words, families.colours, families.length), words.has(word)
  claim is_leader(
    families.powers,
    families.length,
    number_of(families.leader_of(word), families.colours),
  )

  (colours, length) = (Int(families.colours), Int(families.length))
  lowest = lowest_rotation(word, colours, length - 1)
  leader = rotation(word, lowest)
  prove every rows in 1..length {
    rotated_number(families.powers, length, number_of(leader, colours), rows)
      > number_of(leader, colours)
  } by {
    number_rotates(families, leader, rows)
    rotate_twice(word, lowest, rows)

    // On a tie, the word would be one of its own rotations.
    same_number(families, leader, rotation(leader, rows))
    other = if lowest + rows < length { lowest + rows } else { lowest + rows - length }
    rotate_twice(word, lowest, length - lowest)
    rotate_twice(word, other, length - lowest)
    no_rotation(words, word, rows)
  }
}

proof fn same_number(families: Families, a: [Colour], b: [Colour]) {
  require a.size == families.length, uses_only(a, families.colours)
  require b.size == families.length, uses_only(b, families.colours)
  claim if number_of(a, families.colours) == number_of(b, families.colours) { a == b }

  // Each is spelled by its number.
  number_spells(families, a)
  number_spells(families, b)
}

proof fn has_family(families: Families, words: [Word], word: [Colour]) {
  require is_code_in(words, families.colours, families.length), words.has(word)
  claim 0 <= families.family_of(word) < families.leaders.size
  claim families.leaders[families.family_of(word)]
    == number_of(families.leader_of(word), families.colours)
  claim uses_only(families.leader_of(word), families.colours)
  claim 0 <= families.rotation_of(word) < families.length
  claim rotation(families.leader_of(word), families.rotation_of(word)) == word

  leader_leads(families, words, word)
  number_fits(families.leader_of(word), families.colours)
}

pub proof fn one_from_each_family(families: Families, words: [Word]) {
  require is_code_in(words, families.colours, families.length)
  claim every word in words { 0 <= families.family_of(word) < families.count() }
  claim words.all_distinct(word => families.family_of(word))

  prove every word in words { 0 <= families.family_of(word) < families.count() } by {
    has_family(families, words, word)
  }

  prove every i in 0..words.size {
    every j in 0..i { families.family_of(words[i]) != families.family_of(words[j]) }
  } by {
    same_family(families, words, words[i], words[j])
  }
}

proof fn same_family(families: Families, words: [Word], a: [Colour], b: [Colour]) {
  require is_code_in(words, families.colours, families.length), words.has(a), words.has(b)
  claim if families.family_of(a) == families.family_of(b) { a == b }

  // They're rotations of one leader, and so of each other.
  has_family(families, words, a)
  has_family(families, words, b)
  same_number(families, families.leader_of(a), families.leader_of(b))
  lowest = lowest_rotation(a, families.colours, families.length - 1)
  rotate_twice(a, lowest, families.rotation_of(b))
  rows = lowest + families.rotation_of(b)
  apart = if rows < a.size { rows } else { rows - a.size }
  if apart > 0 { no_rotation(words, a, apart) }
}

pub spec fn Families.is_listed_by(self, listing: [List<Word>]) -> Bool {
  listing.size == @count() and every family, words in listing {
    words.size == @length
      and every rows, word in words { @spells(member(@members, @length, family, rows), word) }
  }
}

// Each word of a code is listed, in its own family and at its own rotation.
pub proof fn is_listed(families: Families, listing: [List<Word>], words: [Word], word: [Colour]) {
  require families.is_listed_by(listing)
  require is_code_in(words, families.colours, families.length), words.has(word)
  claim 0 <= families.family_of(word) < listing.size
  claim 0 <= families.rotation_of(word) < families.length
  claim listing[families.family_of(word)][families.rotation_of(word)] == word

  has_family(families, words, word)
  number_rotates(families, families.leader_of(word), families.rotation_of(word))
  number_spells(families, word)
}
