// Backtracking over the open families of a board. Each step takes a live word and first tries
// choosing it, then doing without it. So every code is reached, unless its branch has too few
// families left to be of interest.
import ./board { Board, Puzzle }
import ../families { WordId }

// How many more words may be chosen.
pub type Budget = Int where it >= 0

pub type Outcome =
  | better     // The board's chosen words are more than the number to beat.
  | exhausted  // No code that keeps the fixed choices is.
  | paused     // The budget ran out first.

// Any family is a correct one to try next, so a large board doesn't look through them all.
const families_compared = 256

// Searches until there's something to report, and never undoes the board's first `fixed` choices.
// The board holds the search's whole state, so another call carries on from here, as long as
// `to_beat` doesn't go down.
pub fn advance(
  edit board: Board,
  puzzle: Puzzle,
  fixed: Size,
  to_beat: Int,
  edit budget: Budget,
) -> Outcome {
  loop {
    if board.ceiling() <= to_beat {
      if board.chosen.size == fixed { return :exhausted }
      tried = board.undo(puzzle)
      board.strike(puzzle, tried)
    } else if budget > 0 and not board.open_families().is_empty() {
      budget -= 1
      board.choose(puzzle, next_word(board, puzzle))
    } else {
      return if board.chosen.size > to_beat { :better } else { :paused }
    }
  }
}

// Chooses each of these words in turn that's still live, while the budget lasts.
pub fn choose_greedily(edit board: Board, puzzle: Puzzle, words: [WordId], edit budget: Budget) {
  for word in words {
    if budget == 0 { return }
    if not board.is_live(word) { continue }
    budget -= 1
    board.choose(puzzle, word)
  }
}

// The family with the fewest live words has the fewest branches.
inline fn next_word(board: Board, puzzle: Puzzle) -> WordId {
  open = board.open_families().first_items(families_compared)
  var tightest = open[0], fewest = u8.max_value()
  for family in open {
    if board.live_count(family) >= fewest { continue }
    (tightest, fewest) = (family, board.live_count(family))
    if fewest == 1 { break }
  }

  puzzle.families.words_in(tightest).first_where(word => board.is_live(word))
    else panic("an open family has a live word")
}
