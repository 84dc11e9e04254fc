// A code that's being built, and the candidates that could still join it.
//
// Choosing a word strikes out exactly the candidates that would then clash, so any that's left can
// be chosen without a test. Every change goes on a trail, and undoing a choice costs no more than
// the changes that it made.
//
// A piece is *exposed* if its mirror is part of a chosen word, and a word with both pieces exposed
// is hidden. So once a chosen word has one piece exposed, the other is *shielded*, by striking out
// every word that would expose it.
//
// The order of the strikes decides the order in which families close, and so which word is tried
// next. It has to stay as it is in src/reference, or the same command would give another key.
import masks
import cpu/simd512
import ./families { FamilyId }
import ./grid {
  Candidate, Cell, End, Grid, Half, Piece, candidate, family_of, has_bit, rotation_of,
}

// Any family is a correct one to try next, so a large board doesn't look through them all.
const families_compared = 256

type Mark = exposed | shielded

// How things stood before a choice.
data Checkpoint { struck: u32, marked: u32, open_count: u32 }
data OldMarks<w> { at: Int, halves: [u64; w] }

pub type Board<w> {
  pub readonly chosen: List<Candidate>,
  live: List<[u64; w]>,
  in_code: List<[u64; w]>,

  // For each mark, end and length up to a half, the halves whose piece has that mark.
  marks: List<[u64; w]>,

  // The exposed pieces that are longer than a half. Few choices need these, so only the first
  // `long_marked` chosen words have been entered.
  long_marks: List<[u64; w]>,
  long_marked: Int,

  // The open families, which have a live word, come first in `order`. One that closes is swapped to
  // just past them, so restoring the count reopens it. `places` says where each family is, and
  // `rotations` has a bit for each live word of the family in each place.
  order: List<FamilyId>,
  places: List<u32>,
  rotations: List<u32>,
  pub readonly open_count: Int,

  // The trail.
  struck: List<Cell>,
  marked: List<OldMarks<w>>,
  checkpoints: List<Checkpoint>,
}

pub fn Board.new(grid: Grid<w>) -> Board<w> {
  var board = Board<w> {
    chosen: [],
    live: grid.full,
    in_code: grid.full,
    marks: List.filled(4 * (grid.middle + 1), [u64(0); w]),
    long_marks: List.filled(2 * (grid.middle - 1) * grid.half_count, [u64(0); w]),
    long_marked: 0,
    order: List.filled_by(grid.family_count, family => FamilyId(family)),
    places: List.filled_by(grid.family_count, place => u32(place)),
    rotations: List.filled(grid.family_count + 32, u32(0)),
    open_count: 0,
    struck: [],
    marked: [],
    checkpoints: [],
  }

  board.clear(grid)
  board
}

// Takes back every choice. The families stay in the order that they're in.
pub fn Board.clear(edit self, grid: Grid<w>) {
  @chosen.clear()
  @live.copy_from(grid.full)
  @in_code.fill([u64(0); w])
  @marks.fill([u64(0); w])
  @long_marks.fill([u64(0); w])
  @long_marked = 0
  @rotations[..grid.family_count].fill((u32(1) << grid.length) - 1)
  @open_count = grid.family_count
  @settle()
}

// Makes the choices so far final.
pub inline fn Board.settle(edit self) {
  @struck.clear()
  @marked.clear()
  @checkpoints.clear()
}

pub inline fn Board.can_undo(self) -> Bool { not @checkpoints.is_empty() }

pub inline fn Board.is_live(self, word: Candidate) -> Bool {
  @rotations[@places[family_of(word)]] >> rotation_of(word) & 1 != 0
}

// No code that's built from here can have more words than this.
pub inline fn Board.ceiling(self) -> Int { @chosen.size + @open_count }

// The first live word of the first family with the fewest, since that has the fewest branches.
pub inline fn Board.tightest(self) -> Candidate {
  require @open_count > 0

  place = @tightest_place()
  candidate(@order[place], @rotations[place].trailing_zeros())
}

inline fn Board.tightest_place(self) -> Int {
  simd512.enable()
  count = min(@open_count, families_compared)
  for start in 0..count by 32 {
    block = @rotations[start..start + 32]
    at_most_one = masks.bitmask_x32(k => block[k] & (block[k] -% 1) == 0)
    if at_most_one == 0 { continue }
    place = start + at_most_one.trailing_zeros()
    if place < count { return place }
  }

  var least = u32.max_value()
  for place, live in @rotations[..count] {
    least = min(least, u32(live.count_ones() * families_compared + place))
  }

  Int(least) % families_compared
}

pub inline fn Board.choose(edit self, grid: Grid<w>, word: Candidate) {
  @checkpoints.push(Checkpoint {
    struck: u32(@struck.size),
    marked: u32(@marked.size),
    open_count: u32(@open_count),
  })

  family = family_of(word)
  var others = @rotations[@places[family]] ^ (u32(1) << rotation_of(word))
  cell = grid.cell_of(word)
  @strike(grid, cell)
  while others != 0 {
    @strike(grid, grid.cell_of(candidate(family, others.trailing_zeros())))
    others &= others - 1
  }

  flip(edit @in_code, grid, cell)
  fronts = grid.fronts_from(word)
  for cut in 1..grid.middle { @cut_quickly(grid, word, fronts, :head, cut) }
  @cut(grid, word, grid.middle)
  for cut in grid.middle + 1..grid.length { @cut_quickly(grid, word, fronts, :tail, cut) }
  @chosen.push(word)
}

// Takes back the latest choice and all that's been struck out since, but leaves its word struck.
pub inline fn Board.reject(edit self, grid: Grid<w>) {
  checkpoint = @checkpoints.pop() else panic("there's no choice to undo")
  word = @chosen.pop() else panic("each checkpoint has a word")
  for cell in @struck[checkpoint.struck + 1..] {
    flip(edit @live, grid, cell)
    revived = grid.candidate_at(cell)
    @rotations[@places[family_of(revived)]] |= u32(1) << rotation_of(revived)
  }

  for old_marks in reverse @marked[checkpoint.marked..] { @marks[old_marks.at] = old_marks.halves }
  flip(edit @in_code, grid, @struck[checkpoint.struck])
  @struck.truncate(checkpoint.struck + 1)
  @marked.truncate(checkpoint.marked)

  // The word's family closed first, so it's the last of those that reopen.
  @open_count = checkpoint.open_count - Int(@rotations[checkpoint.open_count - 1] == 0)
  if @long_marked > @chosen.size {
    @long_marked = @chosen.size
    @unmark_long(grid, word)
  }
}

inline fn flip<w>(edit lines: [[u64; w]], grid: Grid<w>, cell: Cell) {
  twin = grid.twin(cell)
  lines[Int(cell) / (64 * w)][Int(cell) / 64 % w] ^= u64(1) << (Int(cell) % 64)
  lines[Int(twin) / (64 * w)][Int(twin) / 64 % w] ^= u64(1) << (Int(twin) % 64)
}

inline fn is_set<w>(lines: [[u64; w]], cell: Cell) -> Bool {
  lines[Int(cell) / (64 * w)][Int(cell) / 64 % w] >> (Int(cell) % 64) & 1 != 0
}

// The cell has to be live.
inline fn Board.strike(edit self, grid: Grid<w>, cell: Cell) {
  flip(edit @live, grid, cell)
  @struck.push(cell)
  word = grid.candidate_at(cell)
  place = @places[family_of(word)]
  left = @rotations[place] ^ (u32(1) << rotation_of(word))
  @rotations[place] = left
  if left != 0 { return }

  @open_count -= 1
  last = @order[@open_count]
  @order[place] = last
  @places[last] = place
  @rotations[place] = @rotations[@open_count]
  @order[@open_count] = family_of(word)
  @places[family_of(word)] = u32(@open_count)
  @rotations[@open_count] = 0
}

// Calls visit with the cell of each bit that's set in one u64 of a line.
inline fn each_cell<w>(_grid: Grid<w>, line: Int, k: Int, bits: u64, visit: fn(Cell)) {
  var left = bits
  while left != 0 {
    visit(Cell((line * w + k) * 64 + left.trailing_zeros()))
    left &= left - 1
  }
}

inline fn Board.strike_line(edit self, grid: Grid<w>, line: Int, words: [u64; w]) {
  for k in 0..w {
    each_cell(grid, line, k, @live[line][k] & words[k], cell => @strike(grid, cell))
  }
}

inline fn mark_index(mark: Mark, end: End, rows: Int) -> Int { rows * 4 + Int(mark) * 2 + Int(end) }

// Most cuts have a short piece whose marks are already set, and only strike words out of one line.
// `end` is the end of the word that has the short piece.
inline fn Board.cut_quickly(
  edit self,
  grid: Grid<w>,
  word: Candidate,
  fronts: [Half],
  end: End,
  cut: Int,
) {
  middle = grid.middle
  (rows, own, near, far, echo_half) = match end {
    :head => (cut, fronts[0], fronts[cut], fronts[cut + middle], fronts[2 * cut + middle])
    :tail => (
      2 * middle - cut,
      fronts[middle],
      fronts[cut - middle],
      fronts[cut],
      fronts[2 * (cut - middle)],
    )
  }

  line = grid.line_of(end, near)
  words = grid.halves_like(end, middle - rows, far)
  echo = grid.halves_like(end.other(), rows, echo_half)
  partner_exposed = @marks[mark_index(:exposed, end.other(), rows)]
  partner_shielded = @marks[mark_index(:shielded, end.other(), rows)]
  if_exposed = 0 -% u64(has_bit(@marks[mark_index(:exposed, end, rows)], own))
  unless_shielded = u64(has_bit(@marks[mark_index(:shielded, end, rows)], own)) -% 1

  var hits = [u64(0); w], any_hits: u64 = 0, unusual = u64(not has_bit(partner_exposed, far))
  for k in 0..w {
    live = @live[line][k] & words[k]
    hits[k] = live & (partner_exposed[k] | if_exposed)
    any_hits |= hits[k]
    unusual |= live & echo[k] & ~if_exposed
    unusual |= @in_code[line][k] & words[k] & (~partner_shielded[k] | unless_shielded)
  }

  if unusual != 0 { @cut(grid, word, cut) } else if any_hits != 0 { @strike_line(grid, line, hits) }
}

// Deals with the head and the tail from one way of cutting the word that's being chosen.
simd fn Board.cut(edit self, grid: Grid<w>, word: Candidate, rows: Int) {
  simd512.enable()
  head = Piece { word, end: :head, rows }
  tail = grid.partner(head)
  if @is_exposed(grid, head, word) { @shield(grid, tail) }
  if @is_exposed(grid, tail, word) { @shield(grid, head) }
  @expose(grid, grid.mirror(head), word)
  @expose(grid, grid.mirror(tail), word)
}

// A long piece only counts if a word other than the newest one exposes it.
inline fn Board.is_exposed(self, grid: Grid<w>, piece: Piece, newest: Candidate) -> Bool {
  if piece.rows <= grid.middle { return @has_mark(grid, :exposed, piece) }
  (line, words) = grid.words_with(grid.mirror(piece))
  var count = 0
  for k in 0..w { count += (@in_code[line][k] & words[k]).count_ones() }
  count > Int(
    (line == grid.line_of(piece.end.other(), grid.near(newest, piece.end.other())))
      & has_bit(words, grid.near(newest, piece.end))
  )
}

inline fn Board.has_mark(self, grid: Grid<w>, mark: Mark, piece: Piece) -> Bool {
  has_bit(@marks[mark_index(mark, piece.end, piece.rows)], grid.near(piece.word, piece.end))
}

inline fn Board.add_mark(edit self, grid: Grid<w>, mark: Mark, piece: Piece) {
  at = mark_index(mark, piece.end, piece.rows)
  halves = grid.halves_like(piece.end, piece.rows, grid.near(piece.word, piece.end))
  @marked.push(OldMarks { at, halves: @marks[at] })
  for k in 0..w { @marks[at][k] |= halves[k] }
}

inline fn Board.shield(edit self, grid: Grid<w>, piece: Piece) {
  if piece.rows <= grid.middle {
    if @has_mark(grid, :shielded, piece) { return }
    @add_mark(grid, :shielded, piece)
  }

  banned = grid.mirror(piece)
  if piece.rows >= grid.middle {
    (line, words) = grid.words_with(banned)
    @strike_line(grid, line, words)
  } else {
    @strike_short(grid, banned)
  }
}

// The lines of the fronts that have a word with this short piece, and the backs that do.
inline fn short_span<w>(grid: Grid<w>, piece: Piece) -> (Int, Int, [u64; w]) {
  near = grid.near(piece.word, piece.end)
  match piece.end {
    :head => (
      Int(grid.first_half_like(:head, piece.rows, near)),
      Int(grid.powers[grid.middle - piece.rows]),
      [u64.max_value(); w],
    )
    :tail => (0, grid.half_count, grid.halves_like(:tail, piece.rows, near))
  }
}

simd fn Board.strike_short(edit self, grid: Grid<w>, piece: Piece) {
  simd512.enable()
  (first, count, backs) = short_span(grid, piece)
  for line in first..first + count { @strike_line(grid, line, backs) }
}

inline fn Board.expose(edit self, grid: Grid<w>, piece: Piece, newest: Candidate) {
  if @is_exposed(grid, piece, newest) { return }
  if piece.rows <= grid.middle { @add_mark(grid, :exposed, piece) }
  if piece.rows < grid.middle { return @expose_short(grid, piece) }

  partner = grid.partner(piece)
  (line, words) = grid.words_with(piece)
  if piece.rows > grid.middle {
    repeat = grid.mirror(Piece { ..piece, rows: partner.rows })
    var echo = grid.halves_like(partner.end, partner.rows, grid.near(repeat.word, partner.end))
    for k in 0..w { echo[k] &= words[k] }
    @strike_line(grid, line, echo)
  }

  exposed = @marks[mark_index(:exposed, partner.end, partner.rows)]
  @expose_line(grid, piece, line, words, exposed)
}

simd fn Board.expose_short(edit self, grid: Grid<w>, piece: Piece) {
  simd512.enable()
  @mark_long(grid)
  echo = grid.short_echo(piece)
  if is_set(@live, echo) { @strike(grid, echo) }
  (first, count, backs) = short_span(grid, piece)
  start = long_index(grid, piece.end.other(), grid.length - piece.rows)
  for at in 0..count {
    @expose_line(grid, piece, first + at, backs, @long_marks[start + at])
  }
}

// Goes through those of a line's words that have a piece that's just been exposed.
inline fn Board.expose_line(
  edit self,
  grid: Grid<w>,
  piece: Piece,
  line: Int,
  words: [u64; w],
  partner_exposed: [u64; w],
) {
  for k in 0..w {
    affected = words[k] & ((@live[line][k] & partner_exposed[k]) | @in_code[line][k])
    each_cell(grid, line, k, affected, cell => {
      if is_set(@live, cell) {
        @strike(grid, cell)
      } else if is_set(@in_code, cell) {
        @shield(grid, grid.partner(Piece { ..piece, word: grid.candidate_at(cell) }))
      }
    })
  }
}

// Where the lines for the long pieces of one end and length begin. Each line has a bit for each
// back. A head is on its front's line, and a tail on the line of the rows that it has of its front.
inline fn long_index<w>(grid: Grid<w>, end: End, rows: Int) -> Int {
  ((rows - grid.middle - 1) * 2 + Int(end)) * grid.half_count
}

// Calls visit with each long piece of a word, and the line and the bits that mark its mirror.
inline fn each_long_mark<w>(grid: Grid<w>, word: Candidate, visit: fn(Piece, Int, [u64; w])) {
  (fronts, middle) = (grid.fronts_from(word), grid.middle)
  for extra in 1..middle {
    rows = middle + extra
    visit(
      Piece { word, end: :tail, rows },
      long_index(grid, :head, rows) + fronts[middle - extra],
      grid.halves_like(:head, extra, fronts[2 * middle - extra]),
    )

    visit(
      Piece { word, end: :head, rows },
      long_index(grid, :tail, rows) + grid.first_half_like(:tail, extra, fronts[rows]),
      grid.halves_like(:tail, middle, fronts[extra]),
    )
  }
}

inline fn Board.mark_long(edit self, grid: Grid<w>) {
  for word in @chosen[@long_marked..] {
    each_long_mark(grid, word, (_, at, backs) => {
      for k in 0..w { @long_marks[at][k] |= backs[k] }
    })
  }

  @long_marked = @chosen.size
}

// A piece's mirror stays exposed if another chosen word has that piece too.
inline fn Board.unmark_long(edit self, grid: Grid<w>, word: Candidate) {
  each_long_mark(grid, word, (piece, at, backs) => {
    (line, words) = grid.words_with(piece)
    var others: u64 = 0
    for k in 0..w { others |= @in_code[line][k] & words[k] }
    for k in 0..w { @long_marks[at][k] &= ~(backs[k] & (0 -% u64(others == 0))) }
  })
}
