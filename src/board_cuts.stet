// A choice's first pass, which cuts the word in each place and finds the words that now clash.
// `cut` is the whole rule. `cut_in_half` and `cut_unevenly` are shortcuts for its usual cases.
part of board

// How many u64s a short piece's words are looked for in at once.
const block = 32

// Deals with the head and the tail from any way of cutting the word that's being chosen.
simd fn Board.cut(edit self, grid: Grid<w>, word: Candidate, rows: Rows) {
  simd512.enable()
  head = Piece { word, end: :head, rows }
  tail = grid.partner(head)
  if @is_exposed(grid, head, word) { @shield(grid, tail) }
  if @is_exposed(grid, tail, word) { @shield(grid, head) }
  @expose(grid, grid.mirror(head), word)
  @expose(grid, grid.mirror(tail), word)
  @top_up_room()  // The shortcuts for the remaining cuts count on it.
}

// Does what `cut` would, without a branch in the usual case. Each `is_` name is 1 or 0.
inline fn Board.cut_in_half(edit self, grid: Grid<w>, word: Candidate, front: Half, back: Half) {
  is_head_exposed = @bit_in(@exposed_halves(:head), front)
  is_tail_exposed = @bit_in(@exposed_halves(:tail), back)
  is_new_tail = @bit_in(@exposed_halves(:tail), front) ^ 1
  is_new_head = @bit_in(@exposed_halves(:head), back) ^ 1

  // A chosen word that has one of the newly exposed halves needs its other half shielded.
  (tails, heads) = (@line(:tail, front), @line(:head, back))
  var sharers: u64 = 0
  for k in 0..w {
    sharers |= (@in_code[tails + k] & all_if(is_new_tail))
      | (@in_code[heads + k] & all_if(is_new_head))
  }

  if sharers != 0 { return @cut(grid, word, grid.middle) }

  // Shielding comes first, and otherwise the tails do.
  head_first = Int(is_head_exposed)
  @find_half(tails + head_first * (heads - tails), head_first, is_head_exposed | is_tail_exposed)
  @find_half(heads + head_first * (tails - heads), 1 - head_first, 0)
  flips = half_marks(
    front_exposed: is_new_tail,
    back_exposed: is_new_head,
    front_banned: is_tail_exposed & ~@bit_in(@banned_halves(:tail), front),
    back_banned: is_head_exposed & ~@bit_in(@banned_halves(:head), back),
  )

  @flip_half_marks(front, back, flips)
  @checkpoints[@checkpoints.size - 1].halves = flips
}

// `far_end` is the number of the end that the line's bits are for.
inline fn Board.find_half(edit self, line: Int, far_end: Int, is_shield: u64) {
  (exposed, banned) = (@exposed_halves(:head) + far_end * w, @banned_halves(:head) + far_end * w)
  for k in 0..w {
    @find(line + k, (@lines[exposed + k] | all_if(is_shield)) & ~@lines[banned + k])
  }
}

// Most uneven cuts have a short piece whose marks are already set, and only strike words out of one
// line. The short piece has these rows, and is at this end of the word.
inline fn Board.cut_unevenly(
  edit self,
  grid: Grid<w>,
  word: Candidate,
  fronts: [Half],
  end: End,
  rows: Rows,
) {
  (middle, other) = (grid.middle, end.other())
  (own, near, far) = match end {
    :head => (fronts[0], fronts[rows], fronts[middle + rows])
    :tail => (fronts[middle], fronts[middle - rows], fronts[2 * middle - rows])
  }

  line = @line(end, near)
  words = grid.halves_like(end, middle - rows, far)
  banned = @banned_halves(other)
  is_exposed = @bit_in(@marks(:exposed, end, rows), own)
  is_mirror_exposed = @bit_in(@marks(:exposed, other, rows), far)
  if is_exposed & is_mirror_exposed != 0 {
    // The long piece is shielded.
    if w > 2 {
      var any: u64 = 0
      for k in 0..w { any |= @lines[line + k] & words[k] }
      if any == 0 { return }
    }

    for k in 0..w { @find(line + k, words[k] & ~@lines[banned + k]) }
    return
  }

  // It's left to `cut` if there's a short piece to expose or to shield.
  unless_shielded = ~all_if(@bit_in(@marks(:shielded, end, rows), own))
  var unusual = is_mirror_exposed ^ 1
  for k in 0..w {
    unshielded = ~@lines[@marks(:shielded, other, rows) + k] | unless_shielded
    unusual |= @in_code[line + k] & words[k] & unshielded
  }

  if unusual != 0 {
    return @cut(grid, word, if end is :head { rows } else { 2 * middle - rows })
  }

  // The long piece's mirror is exposed. Its echo is struck first.
  repeat = fronts[if end is :head { middle + 2 * rows } else { 2 * (middle - rows) }]
  echo = grid.halves_like(other, rows, repeat)
  for k in 0..w { @find(line + k, words[k] & echo[k]) }
  for k in 0..w {
    @find(line + k, words[k] & @lines[@marks(:exposed, other, rows) + k] & ~@lines[banned + k])
  }
}

inline fn Board.shield(edit self, grid: Grid<w>, piece: Piece) {
  if piece.rows < grid.middle {
    if not @has_mark(grid, :shielded, piece) { @shield_short(grid, piece) }
    return
  }

  banned = grid.mirror(piece)
  (line, words) = @words_with(grid, banned)
  @top_up_room()  // One cut may shield a piece of each of many chosen words.
  for k in 0..w {
    @find(line + k, words[k] & ~@lines[@banned_halves(piece.end) + k])
  }

  if piece.rows == grid.middle { @add_halves(grid, @banned_halves(banned.end), banned) }
}

// The fronts that have a word with this short piece, as the first and their number, and the backs.
inline fn short_span<w>(grid: Grid<w>, piece: Piece) -> (Int, Int, [u64]) {
  near = grid.near(piece.word, piece.end)
  match piece.end {
    :head => (
      Int(grid.first_half_like(:head, piece.rows, near)),
      Int(grid.powers[grid.middle - piece.rows]),
      grid.halves_like(:tail, 0, near),
    )
    :tail => (0, grid.half_count, grid.halves_like(:tail, piece.rows, near))
  }
}

simd fn Board.shield_short(edit self, grid: Grid<w>, piece: Piece) {
  simd512.enable()
  @add_halves(grid, @marks(:shielded, piece.end, piece.rows), piece)
  banned = grid.mirror(piece)
  if not grid.has_masks() { @find_short(grid, banned) }

  // Empty the lines of the halves that have the piece.
  near = grid.near(banned.word, banned.end)
  halves = grid.halves_like(banned.end, banned.rows, near)
  var live: u64 = 0
  for part in 0..w {
    var left = halves[part] & ~@lines[@banned_halves(banned.end) + part]
    while left != 0 {
      line = @line(banned.end, Half(64 * part + left.trailing_zeros()))
      for k in 0..w {
        live |= @lines[line + k] & ~@lines[@banned_halves(piece.end) + k]
        @flip(line + k, @lines[line + k])
      }

      left &= left - 1
    }
  }

  @add_halves(grid, @banned_halves(banned.end), banned)
  if grid.has_masks() and live != 0 { @strike_everywhere(grid, banned) }
}

fn Board.find_short(edit self, grid: Grid<w>, piece: Piece) {
  (first, count, backs) = short_span(grid, piece)
  @make_room(count * w)
  for front in first..first + count {
    for k in 0..w {
      @find(front * w + k, backs[k] & ~@lines[@banned_halves(:tail) + k])
    }
  }
}

inline fn Board.expose(edit self, grid: Grid<w>, piece: Piece, newest: Candidate) {
  if @is_exposed(grid, piece, newest) { return }
  if piece.rows <= grid.middle { @add_halves(grid, @marks_for(grid, :exposed, piece), piece) }
  if piece.rows < grid.middle { return @expose_short(grid, piece) }

  partner = grid.partner(piece)
  (line, words) = @words_with(grid, piece)
  if piece.rows > grid.middle {
    // The piece's echo is struck first.
    repeat = grid.mirror(Piece { ..piece, rows: partner.rows })
    echo = grid.halves_like(partner.end, partner.rows, grid.near(repeat.word, partner.end))
    for k in 0..w { @find(line + k, words[k] & echo[k]) }
  }

  exposed = @marks_for(grid, :exposed, partner)
  for k in 0..w {
    @expose_words(
      grid,
      piece,
      line + k,
      words[k],
      @lines[exposed + k] & ~@lines[@banned_halves(partner.end) + k],
    )
  }
}

simd fn Board.expose_short(edit self, grid: Grid<w>, piece: Piece) {
  simd512.enable()
  if @has_mark(grid, :shielded, grid.mirror(piece)) { return }  // Its words are all struck.
  @mark_long(grid)
  (first, count, backs) = short_span(grid, piece)
  @make_room(count * w)
  echo = Int(grid.short_echo(piece))
  @find(echo / 64, u64(1) << (echo % 64))
  partners = long_index(grid, piece.end.other(), grid.length - piece.rows) * w
  var words = [u64(0); block], unbanned = [u64(0); block]
  for k in 0..block {
    words[k] = backs[k % w]
    unbanned[k] = ~@lines[@banned_halves(:tail) + k % w]
  }

  // Few of these u64s have a word to deal with, so they're found with vectors.
  for done in 0..count * w by block {
    start = first * w + done
    (live, in_code) = (@lines[start..start + block], @in_code[start..start + block])
    exposed = @long_marks[partners + done..partners + done + block]
    var affected = u64(
      masks.bitmask_x32(k => words[k] & ((live[k] & exposed[k] & unbanned[k]) | in_code[k]) != 0)
    )

    affected &= (u64(1) << min(count * w - done, block)) - 1
    while affected != 0 {
      k = affected.trailing_zeros()
      @expose_words(
        grid,
        piece,
        start + k,
        words[k],
        @long_marks[partners + done + k] & unbanned[k],
      )
      affected &= affected - 1
    }
  }
}

// Goes in order through some words of one u64, which have a piece that's just been exposed. It
// strikes those whose partner is exposed, and shields the partner in those that are chosen.
inline fn Board.expose_words(
  edit self,
  grid: Grid<w>,
  piece: Piece,
  at: Int,
  words: u64,
  partner_exposed: u64,
) {
  var chosen = @in_code[at] & words
  while chosen != 0 {
    @find(at, words & partner_exposed & (chosen - 1) & ~chosen)
    word = grid.candidates[at * 64 + chosen.trailing_zeros()]
    @shield(grid, grid.partner(Piece { ..piece, word }))
    @make_room(grid.half_count * w)
    chosen &= chosen - 1
  }

  @find(at, words & partner_exposed)
}

// For speed, `find` doesn't test for room in `found`, so some is always kept spare. A word has
// fewer cuts than rows, and no cut looks through more than four lines before it makes more room.
const spare_lines = 2 * most_middle * 4

// Replaces the spare room that's been used.
inline fn Board.top_up_room(edit self) { @make_room(0) }

// Leaves room for this many u64s besides the spare room, and for the strike that `reject` adds.
inline fn Board.make_room(edit self, extra: Size) {
  room = @found_count + extra + spare_lines * w
  if @found.size < room { @found.grow_to(room, Bits { at: 0, bits: 0 }) }
  if @struck.size <= @struck_count { @struck.push(Strike { family: 0, rotations: 0 }) }
}

// Notes any of these words that may be live in one u64 of the grid.
inline fn Board.find(edit self, at: Int, words: u64) {
  bits = @lines[at] & words
  if w > 2 and bits == 0 { return }  // Most of a wide line is empty, so this is well predicted.
  @lines[at] ^= bits
  @found[@found_count] = Bits { at: u32(at), bits }
  @found_count += Int(bits != 0)
}
