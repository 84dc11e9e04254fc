// A code that's being built, and the candidates that could still join it.
//
// Choosing a word strikes out exactly the candidates that would then clash, so any that's left can
// be chosen without a test. Every change goes on a trail, and undoing a choice costs no more than
// the changes that it made.
//
// A piece is *exposed* if its mirror is part of a chosen word, and a word with both pieces exposed
// is hidden. So once a chosen word has one piece exposed, the other is *shielded*, by striking out
// every word that would expose it.
//
// A choice works in two passes, so that it has few branches to mispredict. The first finds the
// words to strike, a u64 at a time. The second takes them out of their families.
//
// The order of the strikes decides the order in which families close, and so which word is tried
// next. It has to stay as it is in src/reference, or the same command would give another key.
part board_cuts, board_marks, board_strikes

import masks
import cpu/simd
import cpu/simd512
import ./bits { all_if, transpose }
import ./families { FamilyId, WordId }
import ./grid {
  Candidate, End, Grid, Half, Piece, Rows, candidate, family_block, family_of, grid_size,
  lines_per_u64, most_middle, rotation_of,
}

// Any family is a correct one to try next, so a large board doesn't look through them all.
const families_compared = 256
const families_at_once = 16

// Some bits of one u64 of a table.
data Bits { at: u32, bits: u64 }

// How things stood before a choice. `rotations` were its own family's, and `halves` has the marks
// that it set by `flip_half_marks`.
data Checkpoint {
  found: u32,
  struck: u32,
  marked: u32,
  open_count: u32,
  rotations: u32,
  halves: HalfMarks,
}

// What a board has done since it was made, for the claims about the search. `largest` is the most
// words that it has held at once.
pub spec data Tally { choices: Int, largest: Int }

pub spec fn Tally.plus(self, other: Tally) -> Tally {
  Tally { choices: @choices + other.choices, largest: max(@largest, other.largest) }
}

pub type Board<w> {
  pub readonly chosen: List<Candidate>,
  pub readonly tally: ProofOnly<Tally>,

  // For each family, a bit for each rotation that's live. This and `order` end with families that
  // have no words, so that vectors can read past the real ones.
  rotations: List<u32>,

  // The open families, which have a live word, come first in `order`. One that closes is swapped to
  // just past them, so restoring the count reopens it. `places` says where each family is.
  order: List<FamilyId>,
  places: List<u32>,
  pub readonly open_count: u32,

  // The grid's cells, and then the lines of marks. A live word has both of its cells set. A strike
  // only clears the cell that it was found by, and finding the word again does no harm.
  lines: [u64; (lines_per_u64 * w + mark_lines) * w],

  // The cells of the chosen words.
  in_code: [u64; lines_per_u64 * w * w],

  // The exposed pieces that are longer than a half. Few choices need these, so only the first
  // `long_marked` chosen words have been entered.
  long_marks: List<u64>,
  long_marked: Size,

  // The trail. `found` and `struck` are longer than their counts, so that an item can be written
  // before it's known to be needed.
  found: List<Bits>,
  found_count: Size,
  struck: List<Strike>,
  struck_count: Size,
  marked: List<Bits>,
  checkpoints: List<Checkpoint>,

  // How many of `found` the second pass has dealt with.
  found_done: Size,

  // A choice that strikes words from every family at once saves `rotations` whole.
  saves: List<Save>,
  saved: List<u32>,

  // Scratch space for `strike_everywhere`.
  closing: List<Closing>,
}

pub fn Board.new(grid: Grid<w>) -> Board<w> {
  claim result.chosen.is_empty() and result.tally == Tally { choices: 0, largest: 0 }

  count = grid.family_count
  var board = Board<w> {
    chosen: [],
    tally: proof_only(Tally { choices: 0, largest: 0 }),
    rotations: List.filled(grid.padded_count(), u32(0)),
    order: List.filled_by(count + families_at_once, place => FamilyId(min(place, count))),
    places: List.filled_by(count, family => u32(family)),
    open_count: 0,
    lines: [0; (lines_per_u64 * w + mark_lines) * w],
    in_code: [0; lines_per_u64 * w * w],
    long_marks: List.filled(2 * (grid.middle - 1) * grid.half_count * w + block, u64(0)),
    long_marked: 0,
    found: [],
    found_count: 0,
    struck: [],
    struck_count: 0,
    marked: [],
    checkpoints: [],
    found_done: 0,
    saves: [],
    saved: [],
    closing: [],
  }

  // Room that isn't used costs nothing, while a list that grows leaves its old blocks behind.
  board.chosen.reserve(count)
  board.checkpoints.reserve(count)
  board.found.reserve(count * grid.length)
  board.struck.reserve(count * grid.length)
  board.marked.reserve(count)
  board.clear(grid)
  board
}

// Takes back every choice. The families stay in the order that they're in.
pub fn Board.clear(edit self, grid: Grid<w>) {
  @chosen.clear()
  @rotations[..grid.family_count].fill((u32(1) << grid.length) - 1)
  @open_count = u32(grid.family_count)
  @lines[..grid_size<w>()].copy_from(grid.full)
  @lines[grid_size<w>()..].fill(0)
  @in_code.fill(0)
  @long_marks.fill(0)
  @long_marked = 0
  @settle()
}

// Makes the choices so far final.
pub inline fn Board.settle(edit self) {
  (@found_count, @struck_count) = (0, 0)
  @marked.clear()
  @saves.clear()
  @saved.clear()
  @checkpoints.clear()
}

// Clears both cells of each word that has lost one, so that later choices don't find it again.
pub simd fn Board.tidy(edit self, grid: Grid<w>) {
  require not @can_undo()

  simd512.enable()
  blocks = grid.half_count.ceil_div(64)
  var square = [u64(0); 64]
  for front in 0..blocks {
    for back in 0..blocks {
      (by_front, by_back) = (64 * front * w + back, 64 * (w + back) * w + front)
      for k in 0..64 { square[k] = @lines[by_back + k * w] }
      transpose(edit square)
      for k in 0..64 { square[k] &= @lines[by_front + k * w] }
      for k in 0..64 { @lines[by_front + k * w] = square[k] }
      transpose(edit square)
      for k in 0..64 { @lines[by_back + k * w] = square[k] }
    }
  }
}

pub inline fn Board.can_undo(self) -> Bool { not @checkpoints.is_empty() }

pub inline fn Board.is_live(self, word: Candidate) -> Bool {
  (@rotations[family_of(word)] >> rotation_of(word)) & 1 != 0
}

// No code that's built from here can have more words than this.
pub inline fn Board.ceiling(self) -> Int { @chosen.size + @open_count }

// The first live word of the first family with the fewest, since that has the fewest branches.
pub inline fn Board.tightest(self) -> Candidate {
  family = @order[@tightest_place()]
  candidate(family, @rotations[family].trailing_zeros())
}

inline fn Board.tightest_place(self) -> Int {
  // There's nearly always a family with one word, and the first of those can't be beaten.
  count = min(Int(@open_count), families_compared)
  for start in 0..count by families_at_once {
    live = gather(@rotations, @order[start..start + families_at_once])
    at_most_one = masks.bitmask_x16(k => live[k] & (live[k] -% 1) == 0)
    if at_most_one == 0 { continue }
    place = start + at_most_one.trailing_zeros()
    if place < count { return place }
  }

  var least = [u32.max_value(); families_at_once]
  for start in 0..count by families_at_once {
    live = gather(@rotations, @order[start..start + families_at_once])
    for k in 0..families_at_once {
      rank = u32(live[k].count_ones() * families_compared + start + k)
      least[k] = min(least[k], if live[k] == 0 { u32.max_value() } else { rank })
    }
  }

  var best = u32.max_value()
  for k in 0..families_at_once { best = min(best, least[k]) }
  Int(best) % families_compared
}

inline fn gather(rotations: [u32], families: [FamilyId]) -> [u32; families_at_once] {
  require families.size == families_at_once

  simd.enable_gathers()
  count = u32(rotations.size)

  // Testing all the indexes at once lets the loads be one instruction.
  if masks.bitmask_x16(k => families[k] >= count) != 0 { panic("every family has rotations") }
  var live = [u32(0); families_at_once]
  for k in 0..families_at_once { live[k] = rotations[families[k]] }
  live
}

pub inline fn Board.choose(edit self, grid: Grid<w>, word: Candidate) {
  require @is_live(word)
  claim @chosen == old @chosen + [word]
  claim @tally == (old @tally).plus(Tally { choices: 1, largest: @chosen.size })

  fronts = grid.fronts_from(word)
  (front, back) = (fronts[0], fronts[grid.middle])
  family = family_of(word)
  @found_done = @found_count
  @checkpoints.push(Checkpoint {
    found: u32(@found_count),
    struck: u32(@struck_count),
    marked: u32(@marked.size),
    open_count: @open_count,
    rotations: @rotations[family],
    halves: 0,
  })

  @rotations[family] = 0
  @close(family)
  @flip_in_code(front, back)

  @top_up_room()  // The shortcuts below make no room for themselves.
  for rows in 1..grid.middle { @cut_unevenly(grid, word, fronts, :head, rows) }
  @cut_in_half(grid, word, front, back)
  for rows in reverse 1..grid.middle { @cut_unevenly(grid, word, fronts, :tail, rows) }
  @strike_found(grid)
  @chosen.push(word)
  @tally = proof_only(@tally.plus(Tally { choices: 1, largest: @chosen.size }))
}

// Takes back the latest choice and all that's been struck out since, but leaves its word struck.
pub inline fn Board.reject(edit self, grid: Grid<w>) {
  checkpoint = @checkpoints.pop() else panic("there's no choice to undo")
  word = @chosen.pop() else panic("each checkpoint has a word")
  for found in @found[checkpoint.found..@found_count] { @lines[found.at] |= found.bits }
  if @saves.last()?.chosen == @chosen.size { @restore() }
  for strike in reverse @struck[checkpoint.struck..@struck_count] {
    @rotations[strike.family] = strike.rotations
  }

  for marked in @marked[checkpoint.marked..] { @lines[marked.at] ^= marked.bits }
  @marked.truncate(checkpoint.marked)
  (front, back) = (grid.near(word, :head), grid.near(word, :tail))
  @flip_in_code(front, back)
  @flip_half_marks(front, back, checkpoint.halves)

  // The word's family closed first, so it's the last of those that reopen.
  others = checkpoint.rotations ^ (u32(1) << rotation_of(word))
  @rotations[family_of(word)] = others
  @open_count = checkpoint.open_count - u32(others == 0)
  @found_count = checkpoint.found
  @struck[checkpoint.struck] = Strike { family: family_of(word), rotations: checkpoint.rotations }
  @struck_count = checkpoint.struck + 1
  if @long_marked > @chosen.size {
    @long_marked = @chosen.size
    @unmark_long(grid, word)
  }
}
