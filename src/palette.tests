test "names have to be single words that differ" {
  expect Palette.new(["red"]) fails :too_few
  expect Palette.new(["red", "Red"]) fails :repeated("Red")
  expect Palette.new(["red", each("", "light blue", "blue,", "a\nb")]) fails :bad_name(_)
}

test "a colour is found by its name, or by enough of it" {
  palette = Palette.new(["Blue", "black", "bluebell", "écru"])
  expect palette.parse_rows("blue, BLA\n blueb,É") == [0, 1, 2, 3]
  expect palette.parse_rows("blue bl") fails :ambiguous("bl")
  expect palette.parse_rows("blues") fails :unknown("blues")
  expect palette.names_of([3, 0]) == ["écru", "Blue"]
}
