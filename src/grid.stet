// The words of an even length, laid out so that a search can test 64 of them at once.
//
// A word has a front half and a back half. The grid has a line of bits for each front, with a bit
// for each back, and then the same again the other way round. Cutting a word gives two pieces, a
// head and a tail. All the words that have a piece of half their rows or more are on one line.
//
// Everything here is generic in `w`, the number of u64s in a line.
import ./families { Families, FamilyId, WordId }

// Half a word's colours, as a number.
pub type Half = u16

// A word that's in a family, as the family's number times 32 plus the word's rotation.
pub type Candidate = u32

// A bit of the grid, as its line times 64w plus its place in the line. Each word has two.
pub type Cell = u32

// Each u64 in a line has bits for 64 halves, and each half has a line as a front and one as a back.
pub const lines_per_u64 = 2 * 64

// How many u64s all the cells take.
pub inline fn grid_size<w>() -> Size { lines_per_u64 * w * w }

// These follow from `max_words`, since there are at least two colours.
pub const most_middle = 11
pub type HalfRows = Int where 1 <= it <= most_middle
pub type Rows = Int where 0 <= it <= 2 * most_middle
type HalfCount = Int where 0 <= it <= 1 << most_middle

// Lists with an item for each family are padded to a multiple of this, so vectors can cover them.
pub const family_block = 32

// Past this, trying every code could never finish, so the search doesn't try. Only the worker that
// does try needs masks, since it shields short pieces over and over. Such a small puzzle has at
// most 12 rows, so a mask fits in a u16.
pub const most_families_to_exhaust = 1000

// A word may begin anywhere in its family's first turn, which is two halves long. The board's cuts
// look up to three halves on from there, and this way they needn't wrap around.
const halves_ahead = 3
const halves_per_family = 2 + halves_ahead

pub type End = head | tail

// The rows at one end of a word. Its *mirror* has the same colours at the other end of a word, and
// its *partner* is the rest of the word.
pub data Piece { word: Candidate, end: End, rows: Rows }

// The tables that never change, which all boards share.
pub type Grid<w> {
  pub readonly length: Rows,
  pub readonly middle: HalfRows,
  pub readonly half_count: HalfCount,
  pub readonly family_count: Size,
  pub readonly powers: List<u32>,
  // Every candidate's two cells are set.
  pub readonly full: List<u64>,
  // The word in each cell, as far as the last back's line.
  pub readonly candidates: List<Candidate>,
  // For each family, the front of each rotation, going on around for `halves_per_family` halves.
  fronts: List<Half>,
  // These are by end, rows and half, for each piece that's no longer than a half.
  alike: List<u64>,
  first_alike: List<Half>,
  echoes: List<Cell>,
  // In a small grid, each piece that's shorter than a half has a mask for every family, of its
  // rotations that have the piece. `masks_start` says where a piece's masks are.
  masks: List<u16>,
  masks_start: List<u32>,
}

pub inline fn candidate(family: Int, rotation: Int) -> Candidate { u32(family * 32 + rotation) }

pub inline fn family_of(word: Candidate) -> FamilyId { word >> 5 }

pub inline fn rotation_of(word: Candidate) -> Int { Int(word & 31) }

pub inline fn End.other(self) -> End {
  if self is :head { :tail } else { :head }
}

pub fn Grid.new(families: Families) -> Grid<w> {
  require families.length % 2 == 0, families.powers[families.length / 2] <= 64 * w

  middle = families.length / 2
  half_count = Int(families.powers[middle])
  var grid = Grid<w> {
    length: families.length,
    middle,
    half_count,
    family_count: families.count(),
    powers: families.powers,
    full: List.filled(grid_size<w>(), u64(0)),
    candidates: List.filled((64 * w + half_count) * 64 * w, u32(0)),
    fronts: [],
    alike: [],
    first_alike: [],
    echoes: [],
    masks: [],
    masks_start: [],
  }

  grid.fronts.reserve(families.candidates().size * halves_per_family / 2)
  if grid.has_masks() {
    grid.masks.reserve(2 * Int(families.powers[..middle].sum()) * grid.padded_count())
  }

  for family in 0..families.count() { grid.add_family(family, families.words_in(FamilyId(family))) }
  for rows in 0..=middle {
    for end in End.all {
      grid.add_pieces(end, rows)
      if grid.has_masks() and rows < middle { grid.add_masks(end, rows) }
    }
  }

  grid
}

fn Grid.add_family(edit self, family: Int, words: [WordId]) {
  for rotation, word in words {
    cell = @cell_of_id(word)
    for at in [cell, @twin(cell)] {
      @full[Int(at) / 64] |= u64(1) << (Int(at) % 64)
      @candidates[at] = candidate(family, rotation)
    }
  }

  for at in 0..halves_per_family * @middle {
    @fronts.push(Half(Int(words[at % @length]) / @half_count))
  }
}

fn Grid.add_pieces(edit self, end: End, rows: Rows) {
  (piece_count, rest_count) = (Int(@powers[rows]), Int(@powers[@middle - rows]))
  (piece_step, rest_step) = if end is :head { (rest_count, 1) } else { (1, piece_count) }
  start = @first_alike.size
  for half in 0..64 * w {
    piece = half / piece_step % piece_count
    first = piece * piece_step
    var line = [u64(0); w]
    if half == first {
      for rest in 0..rest_count {
        other = first + rest * rest_step
        line[other / 64] |= u64(1) << (other % 64)
      }
    } else {
      line.copy_from(@alike[(start + first) * w..][..w])
    }

    @alike.extend(line)
    @first_alike.push(Half(first))
    @echoes.push(if rows == 0 { 0 } else { @cell_of_id(@repeated(u32(piece), end, rows)) })
  }
}

fn Grid.add_masks(edit self, end: End, rows: Rows) {
  (start, size) = (@masks.size, @padded_count())
  step = if end is :head { Int(@powers[@middle - rows]) } else { 1 }
  for half in 0..64 * w {
    @masks_start.push(u32(start + half / step % Int(@powers[rows]) * size))
  }

  @masks.grow_by(Int(@powers[rows]) * size, 0)
  for family in 0..@family_count {
    for rotation in 0..@length {
      at = @masks_start[@piece_index(end, rows, @near(candidate(family, rotation), end))]
      @masks[at + family] |= u16(1) << rotation
    }
  }
}

// There's always at least one family past the real ones.
pub inline fn Grid.padded_count(self) -> Size { (@family_count + 1).round_up(family_block) }

pub inline fn Grid.has_masks(self) -> Bool { @family_count <= most_families_to_exhaust }

// For each family, the rotations that have a piece that's shorter than a half.
pub inline fn Grid.masks_for(self, piece: Piece) -> [u16] {
  start = Int(@masks_start[@piece_index(piece.end, piece.rows, @near(piece.word, piece.end))])
  @masks[start..start + @padded_count()]
}

// Fills a word with copies of a piece, starting from the piece's own end.
fn Grid.repeated(self, piece: u32, end: End, rows: Rows) -> WordId {
  var copies: u32 = 0
  for _ in 0..@length / rows { copies = copies * @powers[rows] + piece }
  left_over = @length % rows
  match end {
    :head => copies * @powers[left_over] + piece / @powers[rows - left_over]
    :tail => (piece % @powers[left_over]) * @powers[@length - left_over] + copies
  }
}

fn Grid.cell_of_id(self, word: WordId) -> Cell {
  Cell(Int(word) / @half_count * 64 * w + Int(word) % @half_count)
}

pub fn Grid.candidate_of(self, word: WordId) -> Candidate { @candidates[@cell_of_id(word)] }

pub inline fn Grid.id_of(self, word: Candidate) -> WordId {
  WordId(Int(@near(word, :head)) * @half_count + @near(word, :tail))
}

// Where the word's own front is in `fronts`.
inline fn Grid.first_front(self, word: Candidate) -> Int {
  Int(family_of(word)) * halves_per_family * @middle + rotation_of(word)
}

// The fronts of a word's rotations, starting with its own. The one at `middle` is its back.
pub inline fn Grid.fronts_from(self, word: Candidate) -> [Half] {
  start = @first_front(word)
  @fronts[start..start + halves_ahead * @middle]
}

// The half that's at this end of the word.
pub inline fn Grid.near(self, word: Candidate, end: End) -> Half {
  @fronts[@first_front(word) + Int(end) * @middle]
}

// The same word's other cell.
fn Grid.twin(self, cell: Cell) -> Cell {
  span = u32(64 * w)
  (cell % span) * span + cell / span % span + (~cell & (span * span))
}

inline fn Grid.piece_index(self, end: End, rows: Rows, half: Half) -> Int {
  (rows * 2 + Int(end)) * 64 * w + half
}

// The halves that have the same rows at this end as this one.
pub inline fn Grid.halves_like(self, end: End, rows: Rows, half: Half) -> [u64] {
  start = @piece_index(end, rows, half) * w
  @alike[start..start + w]
}

pub inline fn Grid.first_half_like(self, end: End, rows: Rows, half: Half) -> Half {
  @first_alike[@piece_index(end, rows, half)]
}

// A piece's *echo* is the one word with it whose partner is mirrored in the word itself. It's made
// by repeating the piece, as 0100 is from the head 010.
pub inline fn Grid.short_echo(self, piece: Piece) -> Cell {
  @echoes[@piece_index(piece.end, piece.rows, @near(piece.word, piece.end))]
}

pub inline fn Grid.partner(self, piece: Piece) -> Piece {
  Piece { word: piece.word, end: piece.end.other(), rows: @length - piece.rows }
}

// Rotating a word moves its head to its end.
pub inline fn Grid.mirror(self, piece: Piece) -> Piece {
  turn = if piece.end is :head { piece.rows } else { @length - piece.rows }
  rotation = rotation_of(piece.word) + turn
  Piece {
    word: candidate(family_of(piece.word), rotation - Int(rotation >= @length) * @length),
    end: piece.end.other(),
    rows: piece.rows,
  }
}
