import random
import ./families { Families }
import ./plain { largest_size, passes_slow_check }

// Runs the search to its end, a few choices at a time, and returns the last code that it reported.
fn exhaust(edit board: Board, puzzle: Puzzle, slice: Budget) -> List<WordId> {
  fixed = board.chosen.size
  var best = copy board.chosen
  loop {
    var budget: Budget = slice
    match advance(edit board, puzzle, fixed, best.size, edit budget) {
      :better => best = board.chosen
      :paused => expect budget == 0
      :exhausted => return best
    }
  }
}

fn largest(colours: Int, length: Int) -> Int {
  puzzle = Puzzle.new(Families.new(colours, length))
  var board = Board.new(puzzle)
  exhaust(edit board, puzzle, 1000).size
}

// These are published. For two rows it's a third of the square of the colours, rounded down.
test largest {
  3, 1 => 3
  2, 2 => 1
  3, 2 => 3
  4, 2 => 5
  5, 2 => 8
  6, 2 => 12
  3, 3 => 8
  2, 4 => 3
  3, 4 => 18
  2, 6 => 9
}

// Random choices and strikes leave a small problem whose answer is seldom one word per family.
test "from any position, it finds as large a code as trying every subset does" (seed: u32) {
  (colours, length) = each((5, 2), (3, 3), (3, 4), (2, 6))
  puzzle = Puzzle.new(Families.new(colours, length))
  families = puzzle.families
  var rng = random.new(seed), board = Board.new(puzzle), budget: Budget = 2
  choose_greedily(edit board, puzzle, rng.sample(families.candidates(), 2), edit budget)
  var live = families.candidates().filter(word => board.is_live(word))
  rng.shuffle(edit live)
  for word in live.split_off(min(live.size, 9)) { board.strike(puzzle, word) }

  start = copy board.chosen
  best = exhaust(edit board, puzzle, 1 + rng.below(3))
  expect best.size
    == largest_size(start.map(word => families.spell(word)), live.map(word => families.spell(word)))
  expect best[..start.size] == start and passes_slow_check(best.map(word => families.spell(word)))
}

test "a code that the budget cuts short is still reported" {
  puzzle = Puzzle.new(Families.new(4, 4))
  var board = Board.new(puzzle), budget: Budget = 5
  expect advance(edit board, puzzle, 0, 0, edit budget) == :better
  expect board.chosen.size == 5 and budget == 0
  expect advance(edit board, puzzle, 0, 5, edit budget) == :paused
}
