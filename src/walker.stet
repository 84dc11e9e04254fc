// Backtracking from an empty board spends its whole budget on its last few choices, and never
// revisits a poor early one. A walker keeps a code instead, and over and over throws most of it
// away and backtracks briefly to rebuild it. That finds far larger codes, but proves nothing.
import random
import ./backtrack { Budget }
import ./board { Board, Tally }
import ./grid { Candidate, Grid, candidate }

// These were tuned on 4 to 12 rows. A quarter of a code is enough to strike out most of what
// clashed with it, so the rebuilt code is much like the old one.
const kept_fraction = 4
const spare_choices = 50
const chance_of_step_down = 0.25

pub type Walker<w> {
  pub readonly best: List<Candidate>,
  current: List<Candidate>,
  board: Board<w>,
  rng: random.Rng,
}
  // It has never built a larger code than its best.
  claim @board.tally.largest <= @best.size

pub spec fn Walker.tally(self) -> Tally { @board.tally }

pub fn Walker.new(grid: Grid<w>, start: [Candidate], seed: Int) -> Walker<w> {
  claim result.tally() == Tally { choices: 0, largest: 0 }

  var walker = Walker { best: start, current: start, board: Board.new(grid), rng: random.new(seed) }
  walker.best.reserve(grid.family_count)
  walker.current.reserve(grid.family_count)
  walker
}

// Rebuilds the code once, around a random word. This uses at least one choice.
pub fn Walker.step(edit self, grid: Grid<w>, edit budget: Budget) {
  require budget > 0
  claim @tally().choices + budget == (old self).tally().choices + old budget

  @board.clear(grid)
  pick = @rng.below(grid.family_count * grid.length)
  newcomer = candidate(pick / grid.length, pick % grid.length)
  backtrack.choose_greedily(edit @board, grid, [newcomer], edit budget)
  @rng.shuffle(edit @current)
  backtrack.choose_greedily(
    edit @board,
    grid,
    @current[..@current.size / kept_fraction],
    edit budget,
  )

  // An equal code is always accepted, and a smaller one sometimes, so that it can leave a dead end.
  var to_beat = @current.size - 1
  while @rng.chance(chance_of_step_down) { to_beat -= 1 }

  if @board.ceiling() > to_beat { @board.tidy(grid) }
  var share: Budget = min(budget, Int(@board.open_count) + spare_choices)
  budget -= share
  while backtrack.advance(edit @board, grid, to_beat, edit share) is :better {
    invariant to_beat <= @current.size
    invariant @board.tally.largest <= max(@best.size, max(to_beat, @board.chosen.size))

    overwrite(edit @current, @board.chosen)
    to_beat = @current.size
  }

  budget += share
  if @current.size > @best.size { overwrite(edit @best, @current) }
}

// This keeps the list's memory, where an assignment would allocate more.
fn overwrite(edit code: List<Candidate>, words: [Candidate]) {
  code.clear()
  code.extend(words)
}
