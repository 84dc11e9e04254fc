import ./families { Families }
import ./plain { passes_slow_check }

test "its best code is comma-free, and never shrinks" (seed: Int, allowed: u8) {
  puzzle = Puzzle.new(Families.new(3, each(2, 4)))
  var walker = Walker.new(puzzle, [], seed), budget: Budget = allowed, largest = 0
  while budget > 0 {
    before = budget
    walker.step(puzzle, edit budget)
    largest = max(largest, walker.current.size)
    expect budget < before and walker.best.size == largest
  }

  expect passes_slow_check(walker.best.map(word => puzzle.families.spell(word)))
}

test "it soon reaches the 57 words that four colours have in four rows" {
  puzzle = Puzzle.new(Families.new(4, 4))
  var walker = Walker.new(puzzle, [], each(1..=3)), budget: Budget = 50_000
  while budget > 0 and walker.best.size < 57 { walker.step(puzzle, edit budget) }
  expect walker.best.size == 57
}
