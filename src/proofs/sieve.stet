// Why the sieve lets through every edit that makes a bracelet.
part of sieve

spec fn looks_up_letters(key: Key, letters: Map<Word, Char>) -> Bool {
  (every index, letter in key.letters { letters.get(key.code.words[index + 1]) == letter })
    and not letters.has(key.code.words[0])
}

// Says that a run is the one before it and one more letter, or else is empty.
spec fn is_run(key: Key, letters: Map<Word, Char>, ring: [Colour], runs: [Run], end: Int) -> Bool {
  length = key.code.length
  if not (0 <= end < runs.size and end <= ring.size) { return false }
  if end >= length and letters.get(ring[end - length..end]) is some(letter) {
    runs[end].from == runs[end - length].from
      and runs[end].total == runs[end - length].total + key.number_of(letter)
  } else {
    runs[end].from == end and runs[end].total == 0
  }
}

// Says that one turn of the ring from `start` is the message's bracelet, once one of its words is
// put in place of the rows from `from` to `to`.
spec fn Sieve.mends(self, word: [Colour], from: Int, to: Int, start: Int, message: [Char]) -> Bool {
  end = start + @rows.size
  0 <= start <= from <= to <= end <= @ring.size
    and word.size == @key.code.length
    and (from - start) % @key.code.length == 0
    and spells(@key, @ring[start..from] + word + @ring[to..end], message)
}

spec fn Sieve.has_run(self, from: Int, to: Int, total: Int) -> Bool {
  0 <= from <= to < @runs.size
    and @runs[to].from == @runs[from].from
    and @runs[to].total == @runs[from].total + total
}

// Where the ring has the rows of some of a bracelet's letters, it has a run of them.
proof fn letters_run(
  sieve: Sieve,
  woven: [Colour],
  message: [Char],
  first: Int,
  last: Int,
  from: Int,
  to: Int,
) {
  require spells(sieve.key, woven, message), 0 <= first <= last <= message.size
  require 0 <= from <= to <= sieve.ring.size
  require sieve.ring[from..to]
    == woven[(first + 1) * sieve.key.code.length..(last + 1) * sieve.key.code.length]
  claim sieve.has_run(from, to, sum_of(sieve.key, message[first..last]))
  decreases last

  length = sieve.key.code.length
  if first < last {
    letters_run(sieve, woven, message, first, last - 1, from, to - length)
    prove stands_for(sieve.key, sieve.ring[to - length..to], message[last - 1])
  }
}

// What's in the ring before the word that's mended, if that's the bracelet's nth and isn't its
// start.
proof fn before_mend(
  sieve: Sieve,
  word: [Colour],
  from: Int,
  to: Int,
  start: Int,
  message: [Char],
  n: Int,
) {
  require sieve.mends(word, from, to, start, message)
  require from == start + n * sieve.key.code.length, 1 <= n <= message.size + 1
  claim sieve.ring[start..start + sieve.key.code.length] == sieve.key.code.words[0]
  claim sieve.runs[from].from == start + sieve.key.code.length
  claim sieve.runs[from].total == sum_of(sieve.key, message[..n - 1])

  length = sieve.key.code.length
  woven = sieve.ring[start..from] + word + sieve.ring[to..start + sieve.rows.size]
  letters_run(sieve, woven, message, 0, n - 1, start + length, from)
}

// What's after it, if it isn't the check word.
proof fn after_mend(
  sieve: Sieve,
  word: [Colour],
  from: Int,
  to: Int,
  start: Int,
  message: [Char],
  n: Int,
) {
  require sieve.mends(word, from, to, start, message)
  require from == start + n * sieve.key.code.length, 0 <= n <= message.size
  claim sieve.ends(to, start + sieve.rows.size, sum_of(sieve.key, message[..n]), message)

  length = sieve.key.code.length
  end = start + sieve.rows.size
  letters_end = if sieve.key.is_checked { end - length } else { end }
  woven = sieve.ring[start..from] + word + sieve.ring[to..end]
  letters_run(sieve, woven, message, n, message.size, to, letters_end)
}

// Says that these rows of the ring have the rest of a message's total, and then any check word.
spec fn Sieve.ends(self, from: Int, end: Int, total: Int, message: [Char]) -> Bool {
  letters_end = if @key.is_checked { end - @key.code.length } else { end }
  @has_run(from, letters_end, sum_of(@key, message) - total)
    and end <= @ring.size
    and (not @key.is_checked or is_check_of(@key, @ring[letters_end..end], message))
}

// The word that's mended is the start, a letter or the check word.
proof fn mended_word(
  sieve: Sieve,
  word: [Colour],
  from: Int,
  to: Int,
  start: Int,
  message: [Char],
  n: Int,
) {
  require sieve.mends(word, from, to, start, message), n == (from - start) / sieve.key.code.length
  claim from == start + n * sieve.key.code.length and 0 <= n <= message.size + 1
  claim (word == sieve.key.code.words[0]) == (n == 0)
  claim if 1 <= n <= message.size {
    sieve.letters.get(word) == message[n - 1]
      and sum_of(sieve.key, message[..n])
        == sum_of(sieve.key, message[..n - 1]) + sieve.key.number_of(message[n - 1])
  }

  claim if n > message.size {
    to == start + sieve.rows.size and is_check_of(sieve.key, word, message)
  }

  if 1 <= n <= message.size { prove stands_for(sieve.key, word, message[n - 1]) }
}

// How far an edited row is into a bracelet of this size, which begins at `start` in the edited
// loop.
spec fn depth_of(row: Int, start: Int, size: Int) -> Int {
  rows_between(start, if row == size { 0 } else { row }, size)
}

// Says that an edit mends the word that its row is in, if the row is this far into the bracelet.
spec fn Sieve.mends_at(self, action: Edit, row: Int, depth: Int, message: [Char]) -> Bool {
  offset = depth % @key.code.length
  from = @rows.size + row - offset
  to = from + @key.code.length - action.growth()
  0 <= from <= to <= @ring.size
    and @mends(action.applied(@ring[from..to], offset), from, to, @rows.size + row - depth, message)
}

// An edit that makes a bracelet mends one of its words.
proof fn edit_mends(sieve: Sieve, action: Edit, row: Int, start: Int, message: [Char]) {
  require action.can_be_at(row, sieve.rows.size), 0 <= start < sieve.rows.size + action.growth()
  require spells(sieve.key, cut(action.applied(sieve.rows, row), start), message)
  claim any depth in 0..sieve.rows.size + 1 { sieve.mends_at(action, row, depth, message) }

  (size, length) = (sieve.rows.size, sieve.key.code.length)
  depth = depth_of(row, start, size + action.growth())
  first = size + row - depth
  edit_then_cut(action, sieve.rows, row, start, depth)

  offset = depth % length
  from = size + row - offset
  to = from + length - action.growth()
  edit_within(action, sieve.ring, first, from, to, first + size, offset)
}

proof fn edit_then_cut(action: Edit, rows: [Colour], row: Int, start: Int, depth: Int) {
  require action.can_be_at(row, rows.size), 0 <= start < rows.size + action.growth()
  require depth == depth_of(row, start, rows.size + action.growth())
  claim cut(action.applied(rows, row), start) == action.applied(
    (rows + rows + rows)[rows.size + row - depth..2 * rows.size + row - depth],
    depth,
  )
}

proof fn edit_within(
  action: Edit,
  ring: [Colour],
  start: Int,
  from: Int,
  to: Int,
  end: Int,
  offset: Int,
) {
  require 0 <= start <= from <= to <= end <= ring.size, action.can_be_at(offset, to - from)
  claim action.applied(ring[start..end], from - start + offset)
    == ring[start..from] + action.applied(ring[from..to], offset) + ring[to..end]
}
