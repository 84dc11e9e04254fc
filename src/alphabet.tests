test "a small code gets the commonest letters" {
  expect usual_letters(1).is_empty()
  expect usual_letters(6) == " AEOT".char_list()
  expect usual_letters(28) == " ABCDEFGHIJKLMNOPQRSTUVWXYZ".char_list()
  expect usual_letters(1000) == in_order.char_list() and in_order.size == by_usefulness.size
}

expect distinct("Anna ♥ Bob".char_list()) == "Ana ♥Bob".char_list()
expect ['x', ' ', '\t'].map(letter => label(letter)) == ["x", "space", "U+0009"]
