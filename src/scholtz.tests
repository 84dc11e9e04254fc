import ./samples { family_with }
import ./plain { passes_slow_check }

test "it picks one word from each family" {
  families = Families.new(each(2, 3), each(1..=6))
  expect picks(families).map(word => family_with(families, word))
    == List.filled_by(families.count(), family => FamilyId(family))
}

test "at an odd length, no picks clash" {
  (colours, length) = each((4, 1), (4, 3), (6, 3), (3, 5), (2, 7), (2, 9), (2, 11))
  families = Families.new(colours, length)
  expect passes_slow_check(picks(families).map(word => families.spell(word)))
}
