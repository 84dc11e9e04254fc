// A choice's second pass, which takes the words that were found out of their families.
part of board

// A family's live words before a strike.
data Strike { family: FamilyId, rotations: u32 }

// When a copy of all the families' live words was made.
data Save { chosen: Size, struck: Size }

// A family that loses all its live words at once, and the last of them.
data Closing { last_word: WordId, family: FamilyId }

inline fn Board.strike_found(edit self, grid: Grid<w>) {
  for index in @found_done..@found_count { @strike(grid, @found[index]) }
  @found_done = @found_count
}

inline fn Board.strike(edit self, grid: Grid<w>, found: Bits) {
  if @struck.size <= @struck_count + 64 {
    @struck.grow_to(@struck_count + 256, Strike { family: 0, rotations: 0 })
  }

  // `closings` has the bits of the words that were their families' last.
  candidates = grid.candidates[Int(found.at) * 64..Int(found.at) * 64 + 64]
  var left = found.bits, closings: u64 = 0, count = @struck_count
  while left != 0 {
    place = left.trailing_zeros()
    word = candidates[place]
    (family, bit) = (family_of(word), u32(1) << rotation_of(word))
    before = @rotations[family]
    @rotations[family] = before & ~bit
    @struck[count] = Strike { family, rotations: before }
    closings |= u64(before == bit) << place
    count += 1
    left &= left - 1
  }

  @struck_count = count
  while closings != 0 {
    @close(family_of(candidates[closings.trailing_zeros()]))
    closings &= closings - 1
  }
}

inline fn Board.close(edit self, family: FamilyId) {
  @open_count -= 1
  (place, last) = (@places[family], @order[@open_count])
  @order[place] = last
  @places[last] = place
  @order[@open_count] = family
  @places[family] = @open_count
}

// Strikes all the words that have a piece, by going through every family with vectors.
simd fn Board.strike_everywhere(edit self, grid: Grid<w>, piece: Piece) {
  simd512.enable()
  @strike_found(grid)
  if @saves.last()?.chosen != @chosen.size {
    @saves.push(Save { chosen: @chosen.size, struck: @struck_count })
    @saved.extend(@rotations)
  }

  @closing.clear()
  with_piece = grid.masks_for(piece)
  for start in 0..with_piece.size by family_block {
    edit live = @rotations[start..start + family_block]
    doomed = with_piece[start..start + family_block]
    var left = [u32(0); family_block]
    for k in 0..family_block { left[k] = live[k] & ~u32(doomed[k]) }
    var closings = masks.bitmask_x32(k => (left[k] == 0) & (live[k] != 0))
    while closings != 0 {
      k = closings.trailing_zeros()
      add_closing(edit @closing, grid, FamilyId(start + k), live[k])
      closings &= closings - 1
    }

    for k in 0..family_block { live[k] = left[k] }
  }

  for index in 0..@closing.size { @close(@closing[index].family) }
}

// Keeps the families in the order that they'd close if their words were struck one by one.
inline fn add_closing<w>(edit closing: List<Closing>, grid: Grid<w>, family: FamilyId, live: u32) {
  var last_word: WordId = 0, left = live
  while left != 0 {
    last_word = max(last_word, grid.id_of(candidate(family, left.trailing_zeros())))
    left &= left - 1
  }

  var at = closing.size
  closing.push(Closing { last_word, family })
  while at > 0 and closing[at - 1].last_word > last_word {
    closing[at] = closing[at - 1]
    at -= 1
  }

  closing[at] = Closing { last_word, family }
}

inline fn Board.restore(edit self) {
  save = @saves.pop() else panic("there's a save to restore")
  start = @saved.size - @rotations.size
  @rotations.copy_from(@saved[start..])
  @saved.truncate(start)
  @struck_count = save.struck
}
