// A code that's being built, and the candidates that could still join it.
//
// Choosing a word strikes out exactly the candidates that would then clash, so any that's left can
// be chosen without a test. Every change goes on a trail, and undoing a choice costs no more than
// the changes that it made.
//
// A piece is *exposed* if its mirror is part of a chosen word, and a word with both pieces exposed
// is hidden. So once a chosen word has one piece exposed, the other is *shielded*, by striking out
// every word that would expose it.
//
// A choice works in two passes, so that it has few branches to mispredict. The first finds the
// words to strike, a u64 at a time. The second takes them out of their families.
//
// The order of the strikes decides the order in which families close, and so which word is tried
// next. It has to stay as it is in src/reference, or the same command would give another key.
import masks
import masks
import cpu/simd
import cpu/simd512
import ./families { FamilyId, WordId }
import ./grid {
  Candidate, End, Grid, Half, Piece, Rows, candidate, family_block, family_of, most_middle,
  rotation_of,
}

// Any family is a correct one to try next, so a large board doesn't look through them all.
const families_compared = 256
const families_at_once = 16

// How many u64s a short piece's words are looked for in at once.
const block = 32

type Mark = exposed | shielded

// Some bits of one u64 of a table.
data Bits { at: u32, bits: u64 }

// A family's live words before a strike.
data Strike { family: FamilyId, rotations: u32 }

// When a copy of all the families' live words was made.
data Save { chosen: Size, struck: Size }

// A family that loses all its live words at once, and the last of them.
data Closing { last_word: WordId, family: FamilyId }

// How things stood before a choice.
data Checkpoint {
  found: u32,
  struck: u32,
  marked: u32,
  open_count: u32,
  rotations: u32,
  halves: u32,
}

pub type Board<w> {
  pub readonly chosen: List<Candidate>,

  // For each family, a bit for each rotation that's live. This and `order` end with families that
  // have no words, so that vectors can read past the real ones.
  rotations: List<u32>,

  // The open families, which have a live word, come first in `order`. One that closes is swapped to
  // just past them, so restoring the count reopens it. `places` says where each family is.
  order: List<FamilyId>,
  places: List<u32>,
  pub readonly open_count: u32,

  // The grid's cells, and then the lines of marks. A live word has both of its cells set. A strike
  // only clears the cell that it was found by, and finding the word again does no harm.
  lines: [u64; (128 * w + 4 * most_middle + 4) * w],
  in_code: [u64; 128 * w * w],

  // The exposed pieces that are longer than a half. Few choices need these, so only the first
  // `long_marked` chosen words have been entered.
  long_marks: List<u64>,
  long_marked: Size,

  // The trail. `found` and `struck` are longer than their counts, so that an item can be written
  // before it's known to be needed.
  found: List<Bits>,
  found_count: Size,
  struck: List<Strike>,
  struck_count: Size,
  marked: List<Bits>,
  checkpoints: List<Checkpoint>,

  // How many of `found` the second pass has dealt with.
  found_done: Size,

  // A choice that strikes words from every family at once saves `rotations` whole.
  saves: List<Save>,
  saved: List<u32>,
  closing: List<Closing>,
}

pub fn Board.new(grid: Grid<w>) -> Board<w> {
  count = grid.family_count
  var board = Board<w> {
    chosen: [],
    rotations: List.filled(grid.padded_count(), u32(0)),
    order: List.filled_by(count + families_at_once, place => FamilyId(min(place, count))),
    places: List.filled_by(count, family => u32(family)),
    open_count: 0,
    lines: [0; (128 * w + 4 * most_middle + 4) * w],
    in_code: [0; 128 * w * w],
    long_marks: List.filled(2 * (grid.middle - 1) * grid.half_count * w + block, u64(0)),
    long_marked: 0,
    found: [],
    found_count: 0,
    struck: [],
    struck_count: 0,
    marked: [],
    checkpoints: [],
    found_done: 0,
    saves: [],
    saved: [],
    closing: [],
  }

  // Room that isn't used costs nothing, while a list that grows leaves its old blocks behind.
  board.chosen.reserve(count)
  board.checkpoints.reserve(count)
  board.found.reserve(count * grid.length)
  board.struck.reserve(count * grid.length)
  board.marked.reserve(count)
  board.clear(grid)
  board
}

// Takes back every choice. The families stay in the order that they're in.
pub fn Board.clear(edit self, grid: Grid<w>) {
  @chosen.clear()
  @rotations[..grid.family_count].fill((u32(1) << grid.length) - 1)
  @open_count = u32(grid.family_count)
  @lines[..128 * w * w].copy_from(grid.full)
  @lines[128 * w * w..].fill(0)
  @in_code.fill(0)
  @long_marks.fill(0)
  @long_marked = 0
  @settle()
}

// Makes the choices so far final.
pub inline fn Board.settle(edit self) {
  (@found_count, @struck_count) = (0, 0)
  @marked.clear()
  @saves.clear()
  @saved.clear()
  @checkpoints.clear()
}

// Clears both cells of each word that has lost one, so that later choices don't find it again.
pub simd fn Board.tidy(edit self, grid: Grid<w>) {
  require not @can_undo()

  simd512.enable()
  blocks = grid.half_count.ceil_div(64)
  var square = [u64(0); 64]
  for front in 0..blocks {
    for back in 0..blocks {
      (by_front, by_back) = (64 * front * w + back, 64 * (w + back) * w + front)
      for k in 0..64 { square[k] = @lines[by_back + k * w] }
      transpose(edit square)
      for k in 0..64 { square[k] &= @lines[by_front + k * w] }
      for k in 0..64 { @lines[by_front + k * w] = square[k] }
      transpose(edit square)
      for k in 0..64 { @lines[by_back + k * w] = square[k] }
    }
  }
}

inline fn transpose(edit square: [u64; 64]) {
  swap_corners<32>(edit square, 0x0000_0000_ffff_ffff)
  swap_corners<16>(edit square, 0x0000_ffff_0000_ffff)
  swap_corners<8>(edit square, 0x00ff_00ff_00ff_00ff)
  swap_corners<4>(edit square, 0x0f0f_0f0f_0f0f_0f0f)
  swap_corners<2>(edit square, 0x3333_3333_3333_3333)
  swap_corners<1>(edit square, 0x5555_5555_5555_5555)
}

// Swaps the two corners that are off the diagonal, in each square whose side is 2n.
inline fn swap_corners<n>(edit square: [u64; 64], low: u64) {
  for top in 0..64 by 2 * n {
    for k in top..top + n {
      change = ((square[k] >> n) ^ square[k + n]) & low
      square[k] ^= change <<% n
      square[k + n] ^= change
    }
  }
}

pub inline fn Board.can_undo(self) -> Bool { not @checkpoints.is_empty() }

pub inline fn Board.is_live(self, word: Candidate) -> Bool {
  (@rotations[family_of(word)] >> rotation_of(word)) & 1 != 0
}

// No code that's built from here can have more words than this.
pub inline fn Board.ceiling(self) -> Int { @chosen.size + @open_count }

// The first live word of the first family with the fewest, since that has the fewest branches.
pub inline fn Board.tightest(self) -> Candidate {
  family = @order[@tightest_place()]
  candidate(family, @rotations[family].trailing_zeros())
}

inline fn Board.tightest_place(self) -> Int {
  count = min(Int(@open_count), families_compared)
  for start in 0..count by families_at_once {
    live = gather(@rotations, @order[start..start + families_at_once])
    at_most_one = masks.bitmask_x16(k => live[k] & (live[k] -% 1) == 0)
    if at_most_one == 0 { continue }
    place = start + at_most_one.trailing_zeros()
    if place < count { return place }
  }

  var least = [u32.max_value(); families_at_once]
  for start in 0..count by families_at_once {
    live = gather(@rotations, @order[start..start + families_at_once])
    for k in 0..families_at_once {
      rank = u32(live[k].count_ones() * families_compared + start + k)
      least[k] = min(least[k], if live[k] == 0 { u32.max_value() } else { rank })
    }
  }

  var best = u32.max_value()
  for k in 0..families_at_once { best = min(best, least[k]) }
  Int(best) % families_compared
}

inline fn gather(rotations: [u32], families: [FamilyId]) -> [u32; families_at_once] {
  require families.size == families_at_once

  simd.enable_gathers()
  count = u32(rotations.size)
  if masks.bitmask_x16(k => families[k] >= count) != 0 { panic("every family has rotations") }
  var live = [u32(0); families_at_once]
  for k in 0..families_at_once { live[k] = rotations[families[k]] }
  live
}

// The word has to be live.
pub inline fn Board.choose(edit self, grid: Grid<w>, word: Candidate) {
  fronts = grid.fronts_from(word)
  (front, back) = (fronts[0], fronts[grid.middle])
  family = family_of(word)
  @found_done = @found_count
  @checkpoints.push(Checkpoint {
    found: u32(@found_count),
    struck: u32(@struck_count),
    marked: u32(@marked.size),
    open_count: @open_count,
    rotations: @rotations[family],
    halves: 0,
  })

  @rotations[family] = 0
  @close(family)
  @flip_in_code(front, back)

  @make_room(0)
  for rows in 1..grid.middle { @cut_unevenly(grid, word, fronts, :head, rows) }
  @cut_in_half(grid, word, front, back)
  for rows in reverse 1..grid.middle { @cut_unevenly(grid, word, fronts, :tail, rows) }
  @strike_found(grid)
  @chosen.push(word)
}

// Takes back the latest choice and all that's been struck out since, but leaves its word struck.
pub inline fn Board.reject(edit self, grid: Grid<w>) {
  checkpoint = @checkpoints.pop() else panic("there's no choice to undo")
  word = @chosen.pop() else panic("each checkpoint has a word")
  for found in @found[checkpoint.found..@found_count] { @lines[found.at] |= found.bits }
  if @saves.last()?.chosen == @chosen.size { @restore() }
  for strike in reverse @struck[checkpoint.struck..@struck_count] {
    @rotations[strike.family] = strike.rotations
  }

  for marked in @marked[checkpoint.marked..] { @lines[marked.at] ^= marked.bits }
  @marked.truncate(checkpoint.marked)
  (front, back) = (grid.near(word, :head), grid.near(word, :tail))
  @flip_in_code(front, back)
  @flip_half_marks(front, back, checkpoint.halves)

  // The word's family closed first, so it's the last of those that reopen.
  others = checkpoint.rotations ^ (u32(1) << rotation_of(word))
  @rotations[family_of(word)] = others
  @open_count = checkpoint.open_count - u32(others == 0)
  @found_count = checkpoint.found
  @struck[checkpoint.struck] = Strike { family: family_of(word), rotations: checkpoint.rotations }
  @struck_count = checkpoint.struck + 1
  if @long_marked > @chosen.size {
    @long_marked = @chosen.size
    @unmark_long(grid, word)
  }
}

inline fn Board.close(edit self, family: FamilyId) {
  @open_count -= 1
  (place, last) = (@places[family], @order[@open_count])
  @order[place] = last
  @places[last] = place
  @order[@open_count] = family
  @places[family] = @open_count
}

// The second pass.
inline fn Board.strike_found(edit self, grid: Grid<w>) {
  for index in @found_done..@found_count { @strike(grid, @found[index]) }
  @found_done = @found_count
}

inline fn Board.strike(edit self, grid: Grid<w>, found: Bits) {
  if @struck.size <= @struck_count + 64 {
    @struck.grow_to(@struck_count + 256, Strike { family: 0, rotations: 0 })
  }

  // `closings` has a bit for each strike that took its family's last word, with the latest lowest.
  candidates = grid.candidates[Int(found.at) * 64..Int(found.at) * 64 + 64]
  var left = found.bits, closings: u64 = 0, count = @struck_count
  while left != 0 {
    word = candidates[left.trailing_zeros()]
    (family, bit) = (family_of(word), u32(1) << rotation_of(word))
    before = @rotations[family]
    @rotations[family] = before & ~bit
    @struck[count] = Strike { family, rotations: before }
    closings = (closings <<% 1) +% u64((before ^ bit) == 0)
    count += 1
    left &= left - 1
  }

  @struck_count = count
  while closings != 0 {
    age = 63 - closings.leading_zeros()
    @close(@struck[count - 1 - age].family)
    closings ^= u64(1) << age
  }
}

// Strikes all the words that have a piece, by going through every family with vectors.
simd fn Board.strike_everywhere(edit self, grid: Grid<w>, piece: Piece) {
  simd512.enable()
  @strike_found(grid)
  if @saves.last()?.chosen != @chosen.size {
    @saves.push(Save { chosen: @chosen.size, struck: @struck_count })
    @saved.extend(@rotations)
  }

  @closing.clear()
  with_piece = grid.masks_for(piece)
  for start in 0..with_piece.size by family_block {
    edit live = @rotations[start..start + family_block]
    doomed = with_piece[start..start + family_block]
    var left = [u32(0); family_block]
    for k in 0..family_block { left[k] = live[k] & ~u32(doomed[k]) }
    var closings = masks.bitmask_x32(k => (left[k] == 0) & (live[k] != 0))
    while closings != 0 {
      k = closings.trailing_zeros()
      add_closing(edit @closing, grid, FamilyId(start + k), live[k])
      closings &= closings - 1
    }

    for k in 0..family_block { live[k] = left[k] }
  }

  for index in 0..@closing.size { @close(@closing[index].family) }
}

// Keeps the families in the order that they'd close if their words were struck one by one.
inline fn add_closing<w>(edit closing: List<Closing>, grid: Grid<w>, family: FamilyId, live: u32) {
  var last_word: WordId = 0, left = live
  while left != 0 {
    last_word = max(last_word, grid.id_of(candidate(family, left.trailing_zeros())))
    left &= left - 1
  }

  var at = closing.size
  closing.push(Closing { last_word, family })
  while at > 0 and closing[at - 1].last_word > last_word {
    closing[at] = closing[at - 1]
    at -= 1
  }

  closing[at] = Closing { last_word, family }
}

inline fn Board.restore(edit self) {
  save = @saves.pop() else panic("there's a save to restore")
  start = @saved.size - @rotations.size
  @rotations.copy_from(@saved[start..])
  @saved.truncate(start)
  @struck_count = save.struck
}

// Leaves room for this many more u64s, and then for all that a choice's quick cuts can find.
inline fn Board.make_room(edit self, extra: Size) {
  room = @found_count + extra + 8 * most_middle * w
  if @found.size < room { @found.grow_to(room, Bits { at: 0, bits: 0 }) }
  if @struck.size <= @struck_count { @struck.push(Strike { family: 0, rotations: 0 }) }
}

// Notes any of these words that may be live in one u64 of the grid.
inline fn Board.find(edit self, at: Int, words: u64) {
  bits = @lines[at] & words
  if w > 2 and bits == 0 { return }  // Most of a wide line is empty, so this is well predicted.
  @lines[at] ^= bits
  @found[@found_count] = Bits { at: u32(at), bits }
  @found_count += Int(bits != 0)
}

inline fn bit_of(half: Half) -> u64 { u64(1) << (Int(half) % 64) }

// Where a line's u64s start.
inline fn Board.line(self, end: End, half: Half) -> Int { (Int(end) * 64 * w + half) * w }

// For pieces of up to half a word, this line has the halves whose piece has the mark. Nothing needs
// to know which halves are shielded, so that line has the halves whose words have all been struck.
inline fn Board.marks(self, mark: Mark, end: End, rows: Rows) -> Int {
  (128 * w + rows * 4 + Int(mark) * 2 + Int(end)) * w
}

// The marks of a whole half are kept as if it had no rows, so that they're in a fixed place.
inline fn Board.exposed_halves(self, end: End) -> Int { @marks(:exposed, end, 0) }

inline fn Board.banned_halves(self, end: End) -> Int { @marks(:shielded, end, 0) }

inline fn Board.within(self, half: Half) -> Int {
  if w == 1 { 0 } else { Int(half) / 64 }
}

// This is 1 or 0.
inline fn Board.bit_in(self, line: Int, half: Half) -> u64 {
  (@lines[line + @within(half)] >> (Int(half) % 64)) & 1
}

inline fn Board.flip_in_code(edit self, front: Half, back: Half) {
  @in_code[@line(:head, front) + @within(back)] ^= bit_of(back)
  @in_code[@line(:tail, back) + @within(front)] ^= bit_of(front)
}

inline fn Board.flip_half_marks(edit self, front: Half, back: Half, flips: u32) {
  (front_at, back_at) = (@within(front), @within(back))
  (front_bit, back_bit) = (Int(front) % 64, Int(back) % 64)
  @lines[@exposed_halves(:tail) + front_at] ^= u64(flips & 1) <<% front_bit
  @lines[@exposed_halves(:head) + back_at] ^= u64((flips >> 1) & 1) <<% back_bit
  @lines[@banned_halves(:tail) + front_at] ^= u64((flips >> 2) & 1) <<% front_bit
  @lines[@banned_halves(:head) + back_at] ^= u64(flips >> 3) <<% back_bit
}

inline fn Board.cut_in_half(edit self, grid: Grid<w>, word: Candidate, front: Half, back: Half) {
  is_head_exposed = @bit_in(@exposed_halves(:head), front)
  is_tail_exposed = @bit_in(@exposed_halves(:tail), back)
  is_new_tail = @bit_in(@exposed_halves(:tail), front) ^ 1
  is_new_head = @bit_in(@exposed_halves(:head), back) ^ 1

  // A chosen word that has one of the newly exposed halves needs its other half shielded.
  (tails, heads) = (@line(:tail, front), @line(:head, back))
  var sharers: u64 = 0
  for k in 0..w {
    sharers |= (@in_code[tails + k] & (0 -% is_new_tail))
      | (@in_code[heads + k] & (0 -% is_new_head))
  }

  if sharers != 0 { return @cut(grid, word, grid.middle) }

  // Shielding comes first, and otherwise the tails do.
  head_first = Int(is_head_exposed)
  @find_half(tails + head_first * (heads - tails), head_first, is_head_exposed | is_tail_exposed)
  @find_half(heads + head_first * (tails - heads), 1 - head_first, 0)
  flips = u32(
    is_new_tail
      | (is_new_head << 1)
      | ((is_tail_exposed & ~@bit_in(@banned_halves(:tail), front)) << 2)
      | ((is_head_exposed & ~@bit_in(@banned_halves(:head), back)) << 3)
  )

  @flip_half_marks(front, back, flips)
  @checkpoints[@checkpoints.size - 1].halves = flips
}

// `far_end` is the number of the end that the line's bits are for.
inline fn Board.find_half(edit self, line: Int, far_end: Int, is_shield: u64) {
  (exposed, banned) = (@exposed_halves(:head) + far_end * w, @banned_halves(:head) + far_end * w)
  for k in 0..w {
    @find(line + k, (@lines[exposed + k] | (0 -% is_shield)) & ~@lines[banned + k])
  }
}

// Most uneven cuts have a short piece whose marks are already set, and only strike words out of one
// line. The short piece has these rows, and is at this end of the word.
inline fn Board.cut_unevenly(
  edit self,
  grid: Grid<w>,
  word: Candidate,
  fronts: [Half],
  end: End,
  rows: Rows,
) {
  (middle, other) = (grid.middle, end.other())
  (own, near, far) = match end {
    :head => (fronts[0], fronts[rows], fronts[middle + rows])
    :tail => (fronts[middle], fronts[middle - rows], fronts[2 * middle - rows])
  }

  line = @line(end, near)
  words = grid.halves_like(end, middle - rows, far)
  banned = @banned_halves(other)
  is_exposed = @bit_in(@marks(:exposed, end, rows), own)
  is_mirror_exposed = @bit_in(@marks(:exposed, other, rows), far)
  if is_exposed & is_mirror_exposed != 0 {
    if w > 2 {
      var any: u64 = 0
      for k in 0..w { any |= @lines[line + k] & words[k] }
      if any == 0 { return }
    }

    for k in 0..w { @find(line + k, words[k] & ~@lines[banned + k]) }
    return
  }

  unless_shielded = @bit_in(@marks(:shielded, end, rows), own) -% 1
  var unusual = is_mirror_exposed ^ 1
  for k in 0..w {
    unshielded = ~@lines[@marks(:shielded, other, rows) + k] | unless_shielded
    unusual |= @in_code[line + k] & words[k] & unshielded
  }

  if unusual != 0 {
    return @cut(grid, word, if end is :head { rows } else { 2 * middle - rows })
  }

  repeat = fronts[if end is :head { middle + 2 * rows } else { 2 * (middle - rows) }]
  echo = grid.halves_like(other, rows, repeat)
  for k in 0..w { @find(line + k, words[k] & echo[k]) }
  for k in 0..w {
    @find(line + k, words[k] & @lines[@marks(:exposed, other, rows) + k] & ~@lines[banned + k])
  }
}

// Deals with the head and the tail from any way of cutting the word that's being chosen.
simd fn Board.cut(edit self, grid: Grid<w>, word: Candidate, rows: Rows) {
  simd512.enable()
  head = Piece { word, end: :head, rows }
  tail = grid.partner(head)
  if @is_exposed(grid, head, word) { @shield(grid, tail) }
  if @is_exposed(grid, tail, word) { @shield(grid, head) }
  @expose(grid, grid.mirror(head), word)
  @expose(grid, grid.mirror(tail), word)
  @make_room(0)
}

// A long piece only counts if a word other than the newest one exposes it.
inline fn Board.is_exposed(self, grid: Grid<w>, piece: Piece, newest: Candidate) -> Bool {
  if piece.rows <= grid.middle { return @has_mark(grid, :exposed, piece) }
  mirror = grid.mirror(piece)
  (line, words) = @words_with(grid, mirror)
  var count = 0
  for k in 0..w { count += (@in_code[line + k] & words[k]).count_ones() }
  far = grid.near(newest, piece.end)
  count > Int(
    (line == @line(mirror.end, grid.near(newest, mirror.end)))
      & (words[@within(far)] & bit_of(far) != 0)
  )
}

// The line of the words that have a piece of at least half their rows, and their bits in it.
inline fn Board.words_with(self, grid: Grid<w>, piece: Piece) -> (Int, [u64]) {
  from grid

  far = grid.near(piece.word, piece.end.other())
  (
    @line(piece.end, grid.near(piece.word, piece.end)),
    grid.halves_like(piece.end, piece.rows - grid.middle, far),
  )
}

inline fn Board.marks_for(self, grid: Grid<w>, mark: Mark, piece: Piece) -> Int {
  @marks(mark, piece.end, if piece.rows == grid.middle { 0 } else { piece.rows })
}

inline fn Board.has_mark(self, grid: Grid<w>, mark: Mark, piece: Piece) -> Bool {
  @bit_in(@marks_for(grid, mark, piece), grid.near(piece.word, piece.end)) != 0
}

// Adds the halves that have a piece to a line of marks.
inline fn Board.add_halves(edit self, grid: Grid<w>, line: Int, piece: Piece) {
  halves = grid.halves_like(piece.end, piece.rows, grid.near(piece.word, piece.end))
  for k in 0..w { @flip(line + k, halves[k] & ~@lines[line + k]) }
}

inline fn Board.flip(edit self, at: Int, bits: u64) {
  if w > 2 and bits == 0 { return }
  @lines[at] ^= bits
  @marked.push(Bits { at: u32(at), bits })
}

inline fn Board.shield(edit self, grid: Grid<w>, piece: Piece) {
  if piece.rows < grid.middle {
    if not @has_mark(grid, :shielded, piece) { @shield_short(grid, piece) }
    return
  }

  banned = grid.mirror(piece)
  (line, words) = @words_with(grid, banned)
  @make_room(0)
  for k in 0..w {
    @find(line + k, words[k] & ~@lines[@banned_halves(piece.end) + k])
  }

  if piece.rows == grid.middle { @add_halves(grid, @banned_halves(banned.end), banned) }
}

// The fronts that have a word with this short piece, as the first and their number, and the backs.
inline fn short_span<w>(grid: Grid<w>, piece: Piece) -> (Int, Int, [u64]) {
  near = grid.near(piece.word, piece.end)
  match piece.end {
    :head => (
      Int(grid.first_half_like(:head, piece.rows, near)),
      Int(grid.powers[grid.middle - piece.rows]),
      grid.halves_like(:tail, 0, near),
    )
    :tail => (0, grid.half_count, grid.halves_like(:tail, piece.rows, near))
  }
}

simd fn Board.shield_short(edit self, grid: Grid<w>, piece: Piece) {
  simd512.enable()
  @add_halves(grid, @marks(:shielded, piece.end, piece.rows), piece)
  banned = grid.mirror(piece)
  if not grid.has_masks() { @find_short(grid, banned) }

  // Empty the lines of the halves that have the piece.
  near = grid.near(banned.word, banned.end)
  halves = grid.halves_like(banned.end, banned.rows, near)
  var live: u64 = 0
  for part in 0..w {
    var left = halves[part] & ~@lines[@banned_halves(banned.end) + part]
    while left != 0 {
      line = @line(banned.end, Half(64 * part + left.trailing_zeros()))
      for k in 0..w {
        live |= @lines[line + k] & ~@lines[@banned_halves(piece.end) + k]
        @flip(line + k, @lines[line + k])
      }

      left &= left - 1
    }
  }

  @add_halves(grid, @banned_halves(banned.end), banned)
  if grid.has_masks() and live != 0 { @strike_everywhere(grid, banned) }
}

fn Board.find_short(edit self, grid: Grid<w>, piece: Piece) {
  (first, count, backs) = short_span(grid, piece)
  @make_room(count * w)
  for front in first..first + count {
    for k in 0..w {
      @find(front * w + k, backs[k] & ~@lines[@banned_halves(:tail) + k])
    }
  }
}

inline fn Board.expose(edit self, grid: Grid<w>, piece: Piece, newest: Candidate) {
  if @is_exposed(grid, piece, newest) { return }
  if piece.rows <= grid.middle { @add_halves(grid, @marks_for(grid, :exposed, piece), piece) }
  if piece.rows < grid.middle { return @expose_short(grid, piece) }

  partner = grid.partner(piece)
  (line, words) = @words_with(grid, piece)
  if piece.rows > grid.middle {
    repeat = grid.mirror(Piece { ..piece, rows: partner.rows })
    echo = grid.halves_like(partner.end, partner.rows, grid.near(repeat.word, partner.end))
    for k in 0..w { @find(line + k, words[k] & echo[k]) }
  }

  exposed = @marks_for(grid, :exposed, partner)
  for k in 0..w {
    @expose_words(
      grid,
      piece,
      line + k,
      words[k],
      @lines[exposed + k] & ~@lines[@banned_halves(partner.end) + k],
    )
  }
}

simd fn Board.expose_short(edit self, grid: Grid<w>, piece: Piece) {
  simd512.enable()
  if @has_mark(grid, :shielded, grid.mirror(piece)) { return }  // Its words are all struck.
  @mark_long(grid)
  (first, count, backs) = short_span(grid, piece)
  @make_room(count * w)
  echo = Int(grid.short_echo(piece))
  @find(echo / 64, u64(1) << (echo % 64))
  partners = long_index(grid, piece.end.other(), grid.length - piece.rows) * w
  var words = [u64(0); block], unbanned = [u64(0); block]
  for k in 0..block {
    words[k] = backs[k % w]
    unbanned[k] = ~@lines[@banned_halves(:tail) + k % w]
  }

  // Few of these u64s have a word to deal with, so they're found with vectors.
  for done in 0..count * w by block {
    start = first * w + done
    (live, in_code) = (@lines[start..start + block], @in_code[start..start + block])
    exposed = @long_marks[partners + done..partners + done + block]
    var affected = u64(
      masks.bitmask_x32(k => words[k] & ((live[k] & exposed[k] & unbanned[k]) | in_code[k]) != 0)
    )

    affected &= (u64(1) << min(count * w - done, block)) - 1
    while affected != 0 {
      k = affected.trailing_zeros()
      @expose_words(
        grid,
        piece,
        start + k,
        words[k],
        @long_marks[partners + done + k] & unbanned[k],
      )
      affected &= affected - 1
    }
  }
}

// Goes in order through some words of one u64, which have a piece that's just been exposed. It
// strikes those whose partner is exposed, and shields the partner in those that are chosen.
inline fn Board.expose_words(
  edit self,
  grid: Grid<w>,
  piece: Piece,
  at: Int,
  words: u64,
  partner_exposed: u64,
) {
  var chosen = @in_code[at] & words
  while chosen != 0 {
    @find(at, words & partner_exposed & (chosen -% 1) & ~chosen)
    word = grid.candidates[at * 64 + chosen.trailing_zeros()]
    @shield(grid, grid.partner(Piece { ..piece, word }))
    @make_room(grid.half_count * w)
    chosen &= chosen - 1
  }

  @find(at, words & partner_exposed)
}

// Where the lines for the long pieces of one end and length begin. Each line has a bit for each
// back. A head is on its front's line, and a tail on the line of the rows that it has of its front.
inline fn long_index<w>(grid: Grid<w>, end: End, rows: Rows) -> Int {
  ((rows - grid.middle - 1) * 2 + Int(end)) * grid.half_count
}

// Calls visit with each long piece of a word, and the line and the bits that mark its mirror.
inline fn each_long_mark<w>(grid: Grid<w>, word: Candidate, visit: fn(Piece, Int, [u64])) {
  (fronts, middle) = (grid.fronts_from(word), grid.middle)
  for extra in 1..middle {
    rows = middle + extra
    visit(
      Piece { word, end: :tail, rows },
      (long_index(grid, :head, rows) + fronts[middle - extra]) * w,
      grid.halves_like(:head, extra, fronts[2 * middle - extra]),
    )

    visit(
      Piece { word, end: :head, rows },
      (long_index(grid, :tail, rows) + grid.first_half_like(:tail, extra, fronts[rows])) * w,
      grid.halves_like(:tail, middle, fronts[extra]),
    )
  }
}

inline fn Board.mark_long(edit self, grid: Grid<w>) {
  for word in @chosen[@long_marked..] {
    each_long_mark(grid, word, (_, at, backs) => {
      for k in 0..w { @long_marks[at + k] |= backs[k] }
    })
  }

  @long_marked = @chosen.size
}

// A piece's mirror stays exposed if another chosen word has that piece too.
simd fn Board.unmark_long(edit self, grid: Grid<w>, word: Candidate) {
  each_long_mark(grid, word, (piece, at, backs) => {
    (line, words) = @words_with(grid, piece)
    var others: u64 = 0
    for k in 0..w { others |= @in_code[line + k] & words[k] }
    for k in 0..w { @long_marks[at + k] &= ~(backs[k] & (0 -% u64(others == 0))) }
  })
}
