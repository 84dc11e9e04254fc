// Rules out edits that can't make a bracelet, without reading the whole loop for each. An edit
// touches just one word, so all the others have to be right already, and they're looked up only
// once.
import ./code { Colour, Word }
import ./edits { Edit }
import ./key { Key }

// As many letters' words as lie end to end before some row. It has the row where they begin, and
// the sum of their numbers.
data Run { from: Size, total: Int }

pub type Sieve {
  pub readonly key: read Key,
  pub readonly rows: [Colour],
  // The loop three times over, so that there's a whole turn on each side of the middle copy.
  ring: List<Colour>,
  letters: Map<Word, Char>,
  // One ends before each row of the ring, and one after its last.
  runs: List<Run>,
}

pub fn Sieve.new(key: Key, rows: [Colour]) -> Sieve {
  var letters = Map<Word, Char>()
  for index, word in key.letter_words() { letters[word] = key.letters[index] }
  ring = rows + rows + rows
  runs = find_runs(key, letters, ring)
  Sieve { key, rows, ring, letters, runs }
}

fn find_runs(key: Key, letters: Map<Word, Char>, ring: [Colour]) -> List<Run> {
  length = key.code.length
  var runs = List<Run>()
  for end in 0..ring.size + 1 {
    if end >= length and letters.get(ring[end - length..end]) is some(letter) {
      before = runs[end - length]
      runs.push(Run { from: before.from, total: before.total + key.number_of(letter) })
    } else {
      runs.push(Run { from: end, total: 0 })
    }
  }

  runs
}

// Returns false if this edit can't make a bracelet.
pub fn Sieve.lets_through(self, action: Edit, row: Size) -> Bool {
  require row <= @rows.size, @rows.size + action.growth() >= @key.code.length

  // The row may be anywhere in its word.
  for offset in 0..@key.code.length {
    from = @rows.size + row - offset
    to = from + @key.code.length - action.growth()
    if @fits(action.apply(@ring[from..to], offset), from, to) { return true }
  }

  false
}

// Says whether the loop would be a bracelet with this word in place of these rows of the ring.
fn Sieve.fits(self, word: [Colour], from: Size, to: Size) -> Bool {
  if word == @key.start_word() { return @is_ending(to, from + @rows.size, 0) }

  before = @runs[from]
  start = before.from - @key.code.length
  if start < 0 or @ring[start..before.from] != @key.start_word() { return false }

  end = start + @rows.size
  if @key.is_checked and to == end { return word == @key.check_word(before.total) }
  letter = @letters.get(word) else return false
  @is_ending(to, end, before.total + @key.number_of(letter))
}

// Says whether these rows of the ring finish a bracelet whose letters so far have this total.
fn Sieve.is_ending(self, from: Size, end: Size, total: Int) -> Bool {
  letters_end = if @key.is_checked { end - @key.code.length } else { end }
  if letters_end < from or @runs[letters_end].from != @runs[from].from { return false }
  rest = @runs[letters_end].total - @runs[from].total
  not @key.is_checked or @ring[letters_end..end] == @key.check_word(total + rest)
}
