// Backtracking from an empty board spends its whole budget on its last few choices, and never
// revisits a poor early one. A walker keeps a code instead, and over and over throws most of it
// away and backtracks briefly to rebuild it. That finds far larger codes, but proves nothing.
import random
import ./backtrack { Budget }
import ./board { Board, Puzzle }
import ../families { WordId }

// These were tuned on 4 to 12 rows. A quarter of a code is enough to strike out most of what
// clashed with it, so the rebuilt code is much like the old one.
const kept_fraction = 4
const spare_choices = 50
const chance_of_step_down = 0.25

pub type Walker {
  pub readonly best: List<WordId>,
  current: List<WordId>,
  board: Board,
  rng: random.Rng,
}

pub fn Walker.new(puzzle: Puzzle, start: [WordId], seed: Int) -> Walker {
  Walker { best: start, current: start, board: Board.new(puzzle), rng: random.new(seed) }
}

// Rebuilds the code once, around a random word. This uses at least one choice.
pub fn Walker.step(edit self, puzzle: Puzzle, edit budget: Budget) {
  require budget > 0

  while not @board.chosen.is_empty() { _ = @board.undo(puzzle) }
  newcomer = @rng.choice(puzzle.families.candidates()) else panic("two colours make a family")
  backtrack.choose_greedily(edit @board, puzzle, [newcomer], edit budget)
  @rng.shuffle(edit @current)
  backtrack.choose_greedily(
    edit @board,
    puzzle,
    @current[..@current.size / kept_fraction],
    edit budget,
  )

  // An equal code is always accepted, and a smaller one sometimes, so that it can leave a dead end.
  var to_beat = @current.size - 1
  while @rng.chance(chance_of_step_down) { to_beat -= 1 }

  fixed = @board.chosen.size
  var share: Budget = min(budget, @board.open_families().size + spare_choices)
  budget -= share
  while backtrack.advance(edit @board, puzzle, fixed, to_beat, edit share) is :better {
    @current = @board.chosen
    to_beat = @current.size
  }

  budget += share
  if @current.size > @best.size { @best = @current }
}
