// A second way to show that no code is larger than a given size. It shares nothing with the tuned
// board, and it's proved.
//
// It doesn't build codes, as the search does. It splits them into cases, by whether any of their
// words has a certain piece, until each case has too few families left.
import parallel
import ./code { Colour, Word, is_clear_at, is_code_in, is_upper_bound, straddles }
import ./families { Families, FamilyId, is_listed, one_from_each_family }

part proofs/audit

// The cases are split until there are this many, and then they're shared among the cores.
const cases_to_share = 256

// A run of rows at one end of a word. Twice the run's position in `runs` is the head with those
// rows, and the next number is the tail, which is its mirror.
type PieceId = u32

// Where a word is among the families.
data Place { family: FamilyId, rotation: Rotation }
type Rotation = u8 where it < 32

// A word that would be hidden if the code had both some piece and this other one.
data Threat { place: Place, other: PieceId }

type Table {
  families: ProofOnly<Families>,
  runs: List<Word>,

  // These are by family and rotation.
  words: List<List<Word>>,
  pieces: List<List<List<PieceId>>>,

  // These are by piece.
  owners: List<List<Place>>,
  threats: List<List<Threat>>,
}
  claim @families.is_listed_by(@words)
  claim every family, rotations in @pieces {
    every rotation, pieces in rotations {
      every piece in pieces { has_piece(@runs, word_at(@words, family, rotation), piece) }
    }
  }
  claim every piece, places in @owners {
    every place in places {
      has_piece(@runs, word_at(@words, place.family, place.rotation), piece)
    }
  }
  claim every piece, threats in @threats {
    every threat in threats {
      is_hidden_by(
        @runs,
        word_at(@words, threat.place.family, threat.place.rotation),
        piece,
        threat.other,
      )
    }
  }

// Whether any word of the code has a piece.
type Answer = unknown | no | yes

// The codes that agree with the answer for each piece. For each family, `live` has a bit for each
// rotation that they may have.
data Case { answers: List<Answer>, live: List<u32> }

// Returns true if no code has more than `size` words. This can take as long as any other way of
// trying every code, so it's only for a puzzle that the search has finished.
pub fn confirms(families: Families, size: Size) -> Bool {
  require families.length < 32
  claim if result { is_upper_bound(size, families.colours, families.length) }

  table = Table.new(families)
  var cases: List<Case> = [table.whole_case()]
  while 0 < cases.size < cases_to_share {
    invariant every code: List<Word> {
      if table.is_code(code) and code.size > size { table.is_in_any(code, cases) }
    }

    cases = table.split_all(cases, size) else return false
  }

  parallel.map(cases, case => table.rules_out(case, size)).all(is_ruled_out => is_ruled_out)
}

fn Table.new(families: Families) -> Table {
  claim identical(result.families, families)

  words = families.spell_all()
  runs = runs_in(words)
  var table = Table {
    families: proof_only(families),
    runs,
    words,
    pieces: List.filled(words.size, List.filled(families.length, List<PieceId>())),
    owners: List.filled(2 * runs.size, List<Place>()),
    threats: List.filled(2 * runs.size, List<Threat>()),
  }

  for family in 0..words.size {
    for rotation in 0..families.length {
      place = Place { family: FamilyId(family), rotation: Rotation(rotation) }
      for rows in 1..families.length { table.add_cut(place, rows) }
    }
  }

  table
}

// A word's tail is the head of one of its rotations, so the heads have every run.
fn runs_in(families: [List<Word>]) -> List<Word> {
  var runs = Set<Word>()
  for words in families {
    for word in words {
      for rows in 1..word.size { _ = runs.add(word[..rows]) }
    }
  }

  runs.into_list()
}

fn Table.add_cut(edit self, place: Place, rows: Size) {
  claim identical(@families, old @families)

  word = @words[place.family][place.rotation]
  if not (0 < rows < word.size) { panic("a cut is between two rows") }
  head = PieceId(2 * (@runs.find(word[..rows]) else panic("every run is listed")))
  tail = PieceId(2 * (@runs.find(word[rows..]) else panic("every run is listed")) + 1)
  @pieces[place.family][place.rotation].extend([head, tail])
  @owners[head].push(place)
  @owners[tail].push(place)
  @threats[head + 1].push(Threat { place, other: tail - 1 })
  @threats[tail - 1].push(Threat { place, other: head + 1 })
}

fn Table.whole_case(self) -> Case {
  claim every code: List<Word> {
    if @is_code(code) { @is_in(code, result) }
  }

  case = Case {
    answers: List.filled(@owners.size, Answer.unknown),
    live: @words.map(words => (u32(1) << words.size) - 1),
  }

  prove every code: List<Word> {
    if @is_code(code) { @is_in(code, case) }
  } by {
    prove every word in code { @is_live(word, case.live) } by {
      is_listed(@families, @words, code, word)
    }
  }

  case
}

fn Table.rules_out(self, take case: Case, size: Size) -> Bool {
  claim every code: List<Word> {
    if result and @is_code(code) and @is_in(code, old case) { code.size <= size }
  }

  cases = @split(case, size) else return false
  for smaller in cases {
    if not @rules_out(smaller, size) { return false }
  }

  true
}

fn Table.split_all(self, cases: [Case], size: Size) -> List<Case>? {
  claim every code: List<Word> {
    if result is some(smaller) and @is_code(code) and code.size > size and @is_in_any(code, cases) {
      @is_in_any(code, smaller)
    }
  }

  var smaller = List<Case>()
  for case in cases { smaller.append(try @split(case, size)) }
  smaller
}

// Returns smaller cases that have all of this one's codes of more than `size` words. If there's
// nothing left to ask, the live words are such a code, and it returns none.
fn Table.split(self, take case: Case, size: Size) -> List<Case>? {
  claim every code: List<Word> {
    if result is some(smaller) and @is_code(code) and code.size > size and @is_in(code, old case) {
      @is_in_any(code, smaller)
    }
  }

  loop {
    invariant every code: List<Word> {
      if @is_code(code) and code.size > size and @is_in(code, old case) { @is_in(code, case) }
    }

    open = case.live.count(live => live != 0)
    proof open_families_bound(self, case)
    if open <= size { return [] }
    if open > size + 1 or not @take_last_words(edit case) { break }
  }

  piece = try @best_question(case)
  var other = copy case
  @answer_no(edit case, piece)
  @answer_yes(edit other, piece)
  [case, other]
}

inline fn Table.answer_no(self, edit case: Case, piece: PieceId) {
  claim every code: List<Word> {
    if @is_code(code) and @is_in(code, old case) and not @has(code, piece) { @is_in(code, case) }
  }

  case.answers[piece] = :no
  for place in @owners[piece] { @strike(edit case, place, true) }
}

inline fn Table.answer_yes(self, edit case: Case, piece: PieceId) {
  claim every code: List<Word> {
    if @is_code(code) and @is_in(code, old case) and @has(code, piece) { @is_in(code, case) }
  }

  claim has_closed_only(old case.live, case.live)

  case.answers[piece] = :yes
  for threat in @threats[piece] {
    proof hidden_word_is_out(
      self,
      word_at(@words, threat.place.family, threat.place.rotation),
      piece,
      threat.other,
    )
    @strike(edit case, threat.place, case.answers[threat.other] is :yes)
  }
}

// The condition is a parameter because a branch on it would often be mispredicted.
inline fn Table.strike(self, edit case: Case, place: Place, is_struck: Bool) {
  claim every code: List<Word> {
    if @is_code(code)
        and @is_in(code, old case)
        and not (is_struck and code.has(word_at(@words, place.family, place.rotation))) {
      @is_in(code, case)
    }
  } by {
    prove every word in code { @is_live(word, case.live) } by {
      is_listed(@families, @words, code, word)
    }
  }

  claim has_closed_only(old case.live, case.live)

  case.live[place.family] &= ~(u32(is_struck) << place.rotation)
}

// A code that needs every open family has the word of each that's down to one. Returns true if
// that answered anything.
fn Table.take_last_words(self, edit case: Case) -> Bool {
  claim every code: List<Word> {
    if @is_code(code) and @is_in(code, old case) and @fills(code, old case.live) {
      @is_in(code, case)
    }
  }

  var is_news = false
  for family in 0..case.live.size {
    live = case.live[family]
    if live.count_ones() != 1 { continue }
    proof last_word_is_in(self, case, old case.live, family)
    for piece in @pieces[family][live.trailing_zeros()] {
      if case.answers[piece] is :yes { continue }
      @answer_yes(edit case, piece)
      is_news = true
    }
  }

  is_news
}

// Any piece is a correct one to ask about. This one's "no" strikes the words that have it, and its
// "yes" threatens those with its mirror, so both should be common in families that are nearly
// closed.
fn Table.best_question(self, case: Case) -> PieceId? {
  var weights = List.filled(case.answers.size, 0)
  for family, live in case.live {
    weight = 1 << (3 * max(6 - live.count_ones(), 0))
    var left = live
    while left != 0 {
      for piece in @pieces[family][left.trailing_zeros()] { weights[piece] += weight }
      left &= left - 1
    }
  }

  var best: PieceId? = none, most = 0
  for piece, answer in case.answers {
    score = weights[piece] * weights[piece ^ 1] * Int(answer == :unknown)
    if score > most { (best, most) = (PieceId(piece), score) }
  }

  best
}
