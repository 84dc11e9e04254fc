// Rules out edits that can't make a bracelet, without reading the whole loop for each. An edit
// touches just one word, so all the others have to be right already, and they're looked up only
// once.
import ./bracelet { carries, cut, is_check_of, rows_between, spells, stands_for, sum_of }
import ./code { Colour, Word }
import ./edits { Edit }
import ./key { Key }

part proofs/sieve

// As many letters' words as lie end to end before some row. It has the row where they begin, and
// the sum of their numbers.
data Run { from: Size, total: Int }

pub type Sieve {
  pub readonly key: read Key,
  pub readonly rows: [Colour],
  // The loop three times over, so that there's a whole turn on each side of the middle copy.
  ring: List<Colour>,
  letters: Map<Word, Char>,
  // One ends before each row of the ring, and one after its last.
  runs: List<Run>,
}
  claim @ring == @rows + @rows + @rows and looks_up_letters(@key, @letters)
  claim @runs.size == @ring.size + 1
  claim every end in 0..@runs.size { is_run(@key, @letters, @ring, @runs, end) }

pub fn Sieve.new(key: Key, rows: [Colour]) -> Sieve {
  claim identical(result.key, key) and result.rows == rows

  var letters = Map<Word, Char>()
  for index, word in key.letter_words() { letters[word] = key.letters[index] }
  ring = rows + rows + rows
  runs = find_runs(key, letters, ring)
  Sieve { key, rows, ring, letters, runs }
}

fn find_runs(key: Key, letters: Map<Word, Char>, ring: [Colour]) -> List<Run> {
  claim result.size == ring.size + 1
  claim every end in 0..result.size { is_run(key, letters, ring, result, end) }

  length = key.code.length
  var runs = List<Run>()
  for end in 0..ring.size + 1 {
    invariant runs.size == end and every done in 0..end { is_run(key, letters, ring, runs, done) }

    if end >= length and letters.get(ring[end - length..end]) is some(letter) {
      before = runs[end - length]
      runs.push(Run { from: before.from, total: before.total + key.number_of(letter) })
    } else {
      runs.push(Run { from: end, total: 0 })
    }
  }

  runs
}

// Returns false if this edit can't make a bracelet.
pub fn Sieve.lets_through(self, action: Edit, row: Size) -> Bool {
  require @rows.size + action.growth() >= @key.code.length
  proved require action.can_be_at(row, @rows.size)
  claim every message: List<Char> {
    if carries(@key, action.applied(@rows, row), message) { result }
  } by {
    prove every start in 0..@rows.size + action.growth() {
      if spells(@key, cut(action.applied(@rows, row), start), message) { result }
    } by {
      edit_mends(self, action, row, start, message)
    }
  }

  // The row may be anywhere in its word.
  for offset in 0..@key.code.length {
    invariant every message: List<Char> {
      every depth in 0..@rows.size + 1 {
        if @mends_at(action, row, depth, message) { depth % @key.code.length >= offset }
      }
    }

    from = @rows.size + row - offset
    to = from + @key.code.length - action.growth()
    if @fits(action.apply(@ring[from..to], offset), from, to) { return true }
  }

  false
}

// Returns false if no colour for this row can make a bracelet, so that they needn't all be tried.
pub fn Sieve.may_be_wrong(self, row: Size) -> Bool {
  require @rows.size >= @key.code.length
  proved require row < @rows.size
  claim every colour: Colour {
    every message: List<Char> {
      if carries(@key, Edit.change(colour).applied(@rows, row), message) { result }
    }
  } by {
    prove every start in 0..@rows.size {
      if spells(@key, cut(Edit.change(colour).applied(@rows, row), start), message) { result }
    } by {
      edit_mends(self, :change(colour), row, start, message)
    }
  }

  for offset in 0..@key.code.length {
    invariant every colour: Colour {
      every message: List<Char> {
        every depth in 0..@rows.size + 1 {
          if @mends_at(:change(colour), row, depth, message) { depth % @key.code.length >= offset }
        }
      }
    }

    from = @rows.size + row - offset
    if @has_letters_around(from, from + @key.code.length) { return true }
  }

  false
}

// Says whether the loop has all its other letters, if these rows of the ring are one of its words.
fn Sieve.has_letters_around(self, from: Size, to: Size) -> Bool {
  claim every word: List<Colour> {
    every message: List<Char> {
      every start: Int {
        if @mends(word, from, to, start, message) { result }
      }
    }
  } by {
    n = (from - start) / @key.code.length
    if n >= 1 { before_mend(self, word, from, to, start, message, n) }
    if n <= message.size { after_mend(self, word, from, to, start, message, n) }
  }

  if @has_letters(to, from + @rows.size) { return true }  // They may be the start word.
  end = @end_of_bracelet(from) else return false
  to == end or @has_letters(to, end)
}

// Where a bracelet would end, if the start word and then letters lead up to this row of the ring.
fn Sieve.end_of_bracelet(self, from: Size) -> Size? {
  first_letter = @runs[from].from
  start = first_letter - @key.code.length
  if start < 0 or @ring[start..first_letter] != @key.start_word() { return none }
  start + @rows.size
}

// Says whether these rows of the ring are letters, and then room for any check word.
fn Sieve.has_letters(self, from: Size, end: Size) -> Bool {
  letters_end = if @key.is_checked { end - @key.code.length } else { end }
  from <= letters_end and @runs[letters_end].from == @runs[from].from
}

// Says whether the loop would be a bracelet with this word in place of these rows of the ring.
fn Sieve.fits(self, word: [Colour], from: Size, to: Size) -> Bool {
  claim every message: List<Char> {
    every start: Int {
      if @mends(word, from, to, start, message) { result }
    }
  } by {
    n = (from - start) / @key.code.length
    mended_word(self, word, from, to, start, message, n)
    if n >= 1 { before_mend(self, word, from, to, start, message, n) }
    if n <= message.size { after_mend(self, word, from, to, start, message, n) }
  }

  if word == @key.start_word() { return @is_ending(to, from + @rows.size, 0) }

  end = @end_of_bracelet(from) else return false
  before = @runs[from]
  if @key.is_checked and to == end { return word == @key.check_word(before.total) }
  letter = @letters.get(word) else return false
  @is_ending(to, end, before.total + @key.number_of(letter))
}

// Says whether these rows of the ring finish a bracelet whose letters so far have this total.
fn Sieve.is_ending(self, from: Size, end: Size, total: Int) -> Bool {
  claim every message: List<Char> {
    if @ends(from, end, total, message) { result }
  }

  if not @has_letters(from, end) { return false }
  if not @key.is_checked { return true }
  letters_end = end - @key.code.length
  rest = @runs[letters_end].total - @runs[from].total
  @ring[letters_end..end] == @key.check_word(total + rest)
}
