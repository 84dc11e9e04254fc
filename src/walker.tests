import ./families { Families }
import ./plain { passes_slow_check }

test "its best code is comma-free, and never shrinks" (seed: Int, allowed: u8) {
  families = Families.new(3, each(2, 4))
  grid = Grid<1>.new(families)
  var walker = Walker.new(grid, [], seed), budget: Budget = allowed, largest = 0
  while budget > 0 {
    before = budget
    walker.step(grid, edit budget)
    largest = max(largest, walker.current.size)
    expect budget < before and walker.best.size == largest
  }

  expect passes_slow_check(walker.best.map(word => families.spell(grid.id_of(word))))
}

test "it soon reaches the 57 words that four colours have in four rows" {
  grid = Grid<1>.new(Families.new(4, 4))
  var walker = Walker.new(grid, [], each(1..=3)), budget: Budget = 50_000
  while budget > 0 and walker.best.size < 57 { walker.step(grid, edit budget) }
  expect walker.best.size == 57
}
