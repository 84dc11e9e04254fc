import random
import ./families { Families }
import ./plain { largest_size, passes_slow_check }

// Runs the search to its end, a few choices at a time, and returns the last code that it reported.
fn exhaust(edit board: Board<1>, grid: Grid<1>, slice: Budget) -> List<Candidate> {
  var best = copy board.chosen
  loop {
    var budget: Budget = slice
    match advance(edit board, grid, best.size, edit budget) {
      :better => best = board.chosen
      :paused => expect budget == 0
      :exhausted => return best
    }
  }
}

fn largest(colours: Int, length: Int) -> Int {
  grid = Grid<1>.new(Families.new(colours, length))
  var board = Board.new(grid)
  exhaust(edit board, grid, 1000).size
}

// These are published. For two rows it's a third of the square of the colours, rounded down.
test largest {
  2, 2 => 1
  3, 2 => 3
  4, 2 => 5
  5, 2 => 8
  6, 2 => 12
  2, 4 => 3
  3, 4 => 18
  2, 6 => 9
}

// Random choices and strikes leave a small problem whose answer is seldom one word per family.
test "from any position, it finds as large a code as trying every subset does" (seed: u32) {
  (colours, length) = each((5, 2), (3, 4), (2, 6))
  families = Families.new(colours, length)
  grid = Grid<1>.new(families)
  candidates = families.candidates().map(word => grid.candidate_of(word))
  var rng = random.new(seed), board = Board.new(grid), budget: Budget = 2
  choose_greedily(edit board, grid, rng.sample(candidates, 2), edit budget)
  var live = candidates.filter(word => board.is_live(word))
  rng.shuffle(edit live)
  for word in live.split_off(min(live.size, 9)) {
    board.choose(grid, word)
    board.reject(grid)
  }

  start = copy board.chosen
  best = exhaust(edit board, grid, 1 + rng.below(3))
  expect best.size == largest_size(
    start.map(word => families.spell(grid.id_of(word))),
    live.map(word => families.spell(grid.id_of(word))),
  )
  expect best[..start.size] == start
    and passes_slow_check(best.map(word => families.spell(grid.id_of(word))))
}

test "a code that the budget cuts short is still reported" {
  grid = Grid<1>.new(Families.new(4, 4))
  var board = Board.new(grid), budget: Budget = 5
  expect advance(edit board, grid, 0, edit budget) == :better
  expect board.chosen.size == 5 and budget == 0
  expect advance(edit board, grid, 5, edit budget) == :paused
}
