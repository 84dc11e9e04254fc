// Backtracking over the open families of a board. Each step takes a live word and first tries
// choosing it, then doing without it. So every code is reached, unless its branch has too few
// families left to be of interest.
import cpu/simd512
import ./board { Board }
import ./grid { Candidate, Grid }

// How many more words may be chosen.
pub type Budget = Int where it >= 0

pub type Outcome =
  | better     // The board's chosen words are more than the number to beat.
  | exhausted  // No code that keeps the final choices is.
  | paused     // The budget ran out first.

// Searches until there's something to report. The board holds the search's whole state, so another
// call carries on from here, as long as `to_beat` doesn't go down.
pub simd fn advance<w>(
  edit board: Board<w>,
  grid: Grid<w>,
  to_beat: Int,
  edit budget: Budget,
) -> Outcome {
  claim board.tally.choices + budget == old board.tally.choices + old budget
  claim budget <= old budget

  // A code that beats the number is never undone without being reported.
  claim (result is :better) == (board.chosen.size > to_beat)
  claim old board.chosen.size <= max(to_beat, board.chosen.size)
  claim board.tally.largest <= max(old board.tally.largest, max(to_beat, board.chosen.size))

  simd512.enable()
  loop {
    // A word is only taken back when the board has no more than the number to beat.
    invariant old board.chosen.size <= max(to_beat, board.chosen.size)
    invariant board.tally.largest <= max(old board.tally.largest, max(to_beat, board.chosen.size))

    if board.ceiling() <= to_beat {
      if not board.can_undo() { return :exhausted }
      board.reject(grid)
    } else if budget > 0 and board.open_count > 0 {
      budget -= 1
      board.choose(grid, board.tightest())
    } else {
      return if board.chosen.size > to_beat { :better } else { :paused }
    }
  }
}

// Chooses each of these words in turn that's still live, while the budget lasts. These choices are
// final.
pub simd fn choose_greedily<w>(
  edit board: Board<w>,
  grid: Grid<w>,
  words: [Candidate],
  edit budget: Budget,
) {
  claim board.tally.choices + budget == old board.tally.choices + old budget
  claim budget <= old budget
  claim board.chosen.size >= old board.chosen.size
  claim board.tally.largest <= max(old board.tally.largest, board.chosen.size)

  simd512.enable()
  for word in words {
    if budget == 0 { return }
    if not board.is_live(word) { continue }
    budget -= 1
    board.choose(grid, word)
    board.settle()
  }
}
