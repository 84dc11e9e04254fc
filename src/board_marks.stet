// Which pieces are exposed or shielded, and where the board keeps each line.
part of board

type Mark = exposed | shielded

// The lines of marks follow the grid's. Each size of piece, from no rows to the longest half, has a
// line for each mark at each end.
const mark_lines_per_size = 2 * 2
const mark_lines = mark_lines_per_size * (most_middle + 1)

inline fn bit_of(half: Half) -> u64 { u64(1) << (Int(half) % 64) }

// Where a line's u64s start.
inline fn Board.line(self, end: End, half: Half) -> Int { (Int(end) * 64 * w + half) * w }

// For pieces of up to half a word, this line has the halves whose piece has the mark.
inline fn Board.marks(self, mark: Mark, end: End, rows: Rows) -> Int {
  (lines_per_u64 * w + rows * mark_lines_per_size + Int(mark) * 2 + Int(end)) * w
}

// The marks of a whole half are kept as if it had no rows, so that they're in a fixed place.
inline fn Board.exposed_halves(self, end: End) -> Int { @marks(:exposed, end, 0) }

// The halves whose words have all been struck, though their cells at the other end may still be
// set. Nothing needs to know which halves are shielded, so this takes that line.
inline fn Board.banned_halves(self, end: End) -> Int { @marks(:shielded, end, 0) }

// Which of a line's u64s has this half's bit.
inline fn Board.within(self, half: Half) -> Int {
  if w == 1 { 0 } else { Int(half) / 64 }
}

// This is 1 or 0.
inline fn Board.bit_in(self, line: Int, half: Half) -> u64 {
  (@lines[line + @within(half)] >> (Int(half) % 64)) & 1
}

inline fn Board.flip_in_code(edit self, front: Half, back: Half) {
  @in_code[@line(:head, front) + @within(back)] ^= bit_of(back)
  @in_code[@line(:tail, back) + @within(front)] ^= bit_of(front)
}

// The marks that cutting a word in half has set, with a bit for each. They're on the mirrors of its
// halves, so the front is marked as a tail and the back as a head.
type HalfMarks = u32

const front_exposed_bit = 0
const back_exposed_bit = 1
const front_banned_bit = 2
const back_banned_bit = 3

// Each argument is 1 or 0.
inline fn half_marks(
  front_exposed: u64,
  back_exposed: u64,
  front_banned: u64,
  back_banned: u64,
) -> HalfMarks {
  HalfMarks(
    (front_exposed << front_exposed_bit)
      | (back_exposed << back_exposed_bit)
      | (front_banned << front_banned_bit)
      | (back_banned << back_banned_bit)
  )
}

// Sets these marks, or takes them back.
inline fn Board.flip_half_marks(edit self, front: Half, back: Half, flips: HalfMarks) {
  (front_at, back_at) = (@within(front), @within(back))
  (front_bit, back_bit) = (Int(front) % 64, Int(back) % 64)
  @lines[@exposed_halves(:tail) + front_at] ^= u64((flips >> front_exposed_bit) & 1) << front_bit
  @lines[@exposed_halves(:head) + back_at] ^= u64((flips >> back_exposed_bit) & 1) << back_bit
  @lines[@banned_halves(:tail) + front_at] ^= u64((flips >> front_banned_bit) & 1) << front_bit
  @lines[@banned_halves(:head) + back_at] ^= u64((flips >> back_banned_bit) & 1) << back_bit
}

// A long piece only counts if a word other than the newest one exposes it.
inline fn Board.is_exposed(self, grid: Grid<w>, piece: Piece, newest: Candidate) -> Bool {
  if piece.rows <= grid.middle { return @has_mark(grid, :exposed, piece) }
  mirror = grid.mirror(piece)
  (line, words) = @words_with(grid, mirror)
  var count = 0
  for k in 0..w { count += (@in_code[line + k] & words[k]).count_ones() }
  far = grid.near(newest, piece.end)
  count > Int(
    (line == @line(mirror.end, grid.near(newest, mirror.end)))
      & (words[@within(far)] & bit_of(far) != 0)
  )
}

// The line of the words that have a piece of at least half their rows, and their bits in it.
inline fn Board.words_with(self, grid: Grid<w>, piece: Piece) -> (Int, [u64]) {
  from grid

  far = grid.near(piece.word, piece.end.other())
  (
    @line(piece.end, grid.near(piece.word, piece.end)),
    grid.halves_like(piece.end, piece.rows - grid.middle, far),
  )
}

inline fn Board.marks_for(self, grid: Grid<w>, mark: Mark, piece: Piece) -> Int {
  @marks(mark, piece.end, if piece.rows == grid.middle { 0 } else { piece.rows })
}

inline fn Board.has_mark(self, grid: Grid<w>, mark: Mark, piece: Piece) -> Bool {
  @bit_in(@marks_for(grid, mark, piece), grid.near(piece.word, piece.end)) != 0
}

// Adds the halves that have a piece to a line of marks.
inline fn Board.add_halves(edit self, grid: Grid<w>, line: Int, piece: Piece) {
  halves = grid.halves_like(piece.end, piece.rows, grid.near(piece.word, piece.end))
  for k in 0..w { @flip(line + k, halves[k] & ~@lines[line + k]) }
}

// Changes some bits of `lines`, until the latest choice is undone.
inline fn Board.flip(edit self, at: Int, bits: u64) {
  if w > 2 and bits == 0 { return }
  @lines[at] ^= bits
  @marked.push(Bits { at: u32(at), bits })
}

// Where the lines for the long pieces of one end and length begin. Each line has a bit for each
// back. A head is on its front's line, and a tail on the line of the rows that it has of its front.
inline fn long_index<w>(grid: Grid<w>, end: End, rows: Rows) -> Int {
  ((rows - grid.middle - 1) * 2 + Int(end)) * grid.half_count
}

// Calls visit with each long piece of a word, and the line and the bits that mark its mirror.
inline fn each_long_mark<w>(grid: Grid<w>, word: Candidate, visit: fn(Piece, Int, [u64])) {
  (fronts, middle) = (grid.fronts_from(word), grid.middle)
  for extra in 1..middle {
    rows = middle + extra
    visit(
      Piece { word, end: :tail, rows },
      (long_index(grid, :head, rows) + fronts[middle - extra]) * w,
      grid.halves_like(:head, extra, fronts[2 * middle - extra]),
    )

    visit(
      Piece { word, end: :head, rows },
      (long_index(grid, :tail, rows) + grid.first_half_like(:tail, extra, fronts[rows])) * w,
      grid.halves_like(:tail, middle, fronts[extra]),
    )
  }
}

inline fn Board.mark_long(edit self, grid: Grid<w>) {
  for word in @chosen[@long_marked..] {
    each_long_mark(grid, word, (_, at, backs) => {
      for k in 0..w { @long_marks[at + k] |= backs[k] }
    })
  }

  @long_marked = @chosen.size
}

// A piece's mirror stays exposed if another chosen word has that piece too.
simd fn Board.unmark_long(edit self, grid: Grid<w>, word: Candidate) {
  each_long_mark(grid, word, (piece, at, backs) => {
    (line, words) = @words_with(grid, piece)
    var others: u64 = 0
    for k in 0..w { others |= @in_code[line + k] & words[k] }
    for k in 0..w {
      @long_marks[at + k] &= ~(backs[k] & all_if(u64(others == 0)))
    }
  })
}
