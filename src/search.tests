import sim
import tasks
import ./plain { all_words, largest_size, passes_slow_check }
import ./reference/search as reference

fn size_and_verdict(colours: Int, length: Int) -> (Int, Verdict) {
  finding = find_code(Families.new(colours, length), 100_000)
  (finding.code.words.size, finding.verdict)
}

// The sizes are the published maximums.
test size_and_verdict {
  3, 1 => (3, :every_family)
  5, 1 => (5, :every_family)
  4, 2 => (5, :exhausted)
  6, 2 => (12, :exhausted)
  3, 3 => (8, :every_family)
  4, 3 => (20, :every_family)
  2, 4 => (3, :every_family)
  3, 4 => (18, :every_family)
  4, 4 => (57, :unproved)
  4, 5 => (204, :every_family)
  2, 6 => (9, :every_family)
  2, 8 => (30, :every_family)
}

test "whatever the budget, a code is only called the largest if it is" (budget: u8) {
  (colours, length, largest) = each((4, 2, 5), (5, 2, 8), (3, 3, 8), (3, 4, 18), (2, 6, 9))
  finding = find_code(Families.new(colours, length), 8 * Int(budget))
  expect passes_slow_check(finding.code.words)
  expect finding.choices <= 8 * Int(budget)
  if finding.verdict is :unproved {
    expect finding.choices == 8 * Int(budget)
  } else {
    expect finding.code.words.size == largest
  }
}

test "backtracking that ends too soon gives no verdict" {
  families = Families.new(6, 2)
  expect verdict_on(families, 12, true) == :exhausted
  sim.allow_panics(1)
  expect tasks.isolated(() => verdict_on(families, 11, true)) fails tasks.StopReport { .. }
}

test "it agrees with trying every set of words" {
  (colours, length) = each((2, 2), (3, 2), (4, 2), (2, 3), (2, 4))
  expect size_and_verdict(colours, length).0 == largest_size([], all_words(colours, length))
}

test "a tiny budget gives a word for each choice" {
  budget = each(0..=5)
  finding = find_code(Families.new(4, 4), budget)
  expect finding.code.words.size == budget and finding.verdict == :unproved
}

test "the workers give the same code every time" {
  families = Families.new(5, 4)
  expect find_code(families, 5000).code.words == find_code(families, 5000).code.words
}

test "a puzzle that's too large to exhaust uses its whole budget, and claims nothing" {
  families = Families.new(8, 4)
  expect families.count() > most_families_to_exhaust
  finding = find_code(families, 10_003)
  expect finding.choices == 10_003 and finding.verdict == :unproved
  expect finding.code.words.size > find_code(families, 1000).code.words.size
}

fn expect_same_as_reference(colours: Int, length: Int, budget: Budget) {
  families = Families.new(colours, length)
  (found, expected) = (find_code(families, budget), reference.find_code(families, budget))
  expect found.code.words == expected.code.words
  expect found.choices == expected.choices and found.verdict.name == expected.verdict.name
}

test "it gives the reference's answer at small sizes, whatever the budget" (budget: u16) {
  (colours, length) =
    sim.one_of([(3, 1), (4, 2), (7, 2), (3, 3), (3, 4), (4, 4), (2, 5), (3, 6), (2, 8)])
  expect_same_as_reference(colours, length, budget % 3000)
}

test "it gives the reference's answer at the sizes that people design" {
  set_time_limit(120s)
  (colours, length) = each((5, 4), (6, 4), (8, 4), (4, 6), (5, 6), (3, 8), (2, 10), (2, 12))
  expect_same_as_reference(colours, length, 20_000)
}

// The budget covers Scholtz's picks, and then about a whole code for each walker.
test "it gives the reference's answer at the real sizes of each width of line" {
  set_time_limit(120s)
  (colours, length) =
    each((64, 2), (65, 2), (2, 14), (129, 2), (12, 4), (2, 18), (8, 6), (513, 2), (23, 4), (2, 20))
  expect_same_as_reference(colours, length, 6 * Families.new(colours, length).count())
}
