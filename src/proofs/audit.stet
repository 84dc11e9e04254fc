// What the audit's tables and cases mean, and why each of its steps loses no code.
part of audit

spec fn word_at(words: [List<Word>], family: Int, rotation: Int) -> [Colour] {
  if 0 <= family < words.size and 0 <= rotation < words[family].size {
    words[family][rotation]
  } else {
    []
  }
}

spec fn run_of(runs: [Word], piece: Int) -> [Colour] {
  if 0 <= piece < 2 * runs.size { runs[piece / 2] } else { [] }
}

spec fn has_piece(runs: [Word], word: [Colour], piece: Int) -> Bool {
  run = run_of(runs, piece)
  run.size <= word.size
    and run == if piece % 2 == 0 { word[..run.size] } else { word[word.size - run.size..] }
}

// Says that the word is the rows of a tail and then those of a head.
spec fn is_joined_from(runs: [Word], word: [Colour], tail: Int, head: Int) -> Bool {
  (first, rest) = (run_of(runs, tail), run_of(runs, head))
  tail % 2 == 1 and head % 2 == 0 and first.size > 0 and rest.size > 0 and word == first + rest
}

spec fn is_hidden_by(runs: [Word], word: [Colour], piece: Int, other: Int) -> Bool {
  is_joined_from(runs, word, piece, other) or is_joined_from(runs, word, other, piece)
}

spec fn Table.is_code(self, code: [Word]) -> Bool {
  opaque
  is_code_in(code, @families.colours, @families.length)
}

spec fn Table.has(self, code: [Word], piece: Int) -> Bool {
  any word in code { has_piece(@runs, word, piece) }
}

spec fn Table.is_live(self, word: [Colour], live: [u32]) -> Bool {
  (family, rotation) = (@families.family_of(word), @families.rotation_of(word))
  0 <= family < live.size and 0 <= rotation < 32 and (live[family] >> rotation) & 1 == 1
}

// Says that the code is one of the case's. A "no" has already been used up, by striking words.
spec fn Table.is_in(self, code: [Word], case: Case) -> Bool {
  (every word in code { @is_live(word, case.live) }) and every piece, answer in case.answers {
    if answer is :yes { @has(code, piece) }
  }
}

spec fn Table.is_in_any(self, code: [Word], cases: [Case]) -> Bool {
  any case in cases { @is_in(code, case) }
}

// Says that the code has a word from each open family.
spec fn Table.fills(self, code: [Word], live: [u32]) -> Bool {
  every family in 0..live.size {
    if live[family] != 0 {
      any word in code { @families.family_of(word) == family }
    }
  }
}

spec fn has_closed_only(before: [u32], after: [u32]) -> Bool {
  after.size == before.size and every family in 0..before.size {
    if before[family] == 0 { after[family] == 0 }
  }
}

proof fn open_families_bound(table: Table, case: Case) {
  claim every code: List<Word> {
    if table.is_code(code) and table.is_in(code, case) {
      code.size <= case.live.count(live => live != 0)
        and if code.size == case.live.count(live => live != 0) { table.fills(code, case.live) }
    }
  } by {
    open = range_list(0, case.live.size).filter(family => case.live[family] != 0)
    one_from_each_family(table.families, code)
    prove every word in code { open.has(table.families.family_of(word)) } by {
      is_open(case.live, table.families.family_of(word))
    }

    pigeonhole(code, word => table.families.family_of(word), open)
  }
}

proof fn is_open(live: [u32], family: Int) {
  require 0 <= family < live.size, live[family] != 0
  claim range_list(0, live.size).filter(other => live[other] != 0).has(family)

  prove range_list(0, live.size)[family] == family
}

proof fn last_word_is_in(table: Table, case: Case, filled: [u32], family: Int) {
  require 0 <= family < case.live.size, case.live[family].count_ones() == 1
  require has_closed_only(filled, case.live)
  claim every code: List<Word> {
    if table.is_code(code) and table.is_in(code, case) and table.fills(code, filled) {
      code.has(word_at(table.words, family, case.live[family].trailing_zeros()))
    }
  } by {
    prove every word in code {
      if table.families.family_of(word) == family {
        word == word_at(table.words, family, case.live[family].trailing_zeros())
      }
    } by {
      is_listed(table.families, table.words, code, word)
      only_bit(case.live[family], table.families.rotation_of(word))
    }
  }
}

proof fn only_bit(bits: u32, at: Int) {
  require bits.count_ones() == 1, 0 <= at < 32, (bits >> at) & 1 == 1
  claim bits.trailing_zeros() == at by bits
}

// This is the step that needs the code to be comma-free.
proof fn hidden_word_is_out(table: Table, hidden: [Colour], piece: Int, other: Int) {
  require is_hidden_by(table.runs, hidden, piece, other)
  claim every code: List<Word> {
    if table.is_code(code) and table.has(code, piece) and table.has(code, other) {
      not code.has(hidden)
    }
  } by {
    (tail, head) = if is_joined_from(table.runs, hidden, piece, other) {
      (piece, other)
    } else {
      (other, piece)
    }

    if code.has(hidden)
        and code.first_where(word => has_piece(table.runs, word, tail)) is some(first)
        and code.first_where(word => has_piece(table.runs, word, head)) is some(second) {
      offset = run_of(table.runs, head).size
      prove is_clear_at(code, offset)
      prove straddles(hidden, first, second, offset)
    }
  }
}
