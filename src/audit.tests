import ./plain { all_words, largest_size }

// The claim on `confirms` would allow it to confirm nothing, so these find the least that it does.
fn least_confirmed(colours: Int, length: Int) -> Int {
  families = Families.new(colours, length)
  var size = families.count()
  while size > 0 and confirms(families, size - 1) { size -= 1 }
  size
}

// These are published. For two rows it's a third of the square of the colours, rounded down.
test least_confirmed {
  3, 1 => 3
  5, 2 => 8
  6, 2 => 12
  7, 2 => 16
  8, 2 => 21
  9, 2 => 27
  3, 3 => 8
  3, 4 => 18
  4, 4 => 57
  2, 6 => 9
}

test "it agrees with trying every set of words" {
  (colours, length) = each((2, 2), (3, 2), (4, 2), (2, 3), (2, 4))
  expect least_confirmed(colours, length) == largest_size([], all_words(colours, length))
}
