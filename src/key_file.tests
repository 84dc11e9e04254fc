import ./samples { small_key }

const sample = """
  colours red white blue

  start  red    red    white
  A      red    red    blue
  B      white  red    white
  space  white  red    blue
  é      white  white  blue
  spare  blue   red    blue

  """

test "a key is written as a table, and read back" {
  expect format(small_key()) == sample
  expect format(parse(sample)) == sample
}

test "a key with any letter is read back" (letter: Char) {
  if not unicode.is_printable(letter) { return }
  key = Key.new(small_key().palette, small_key().code, [letter])
  expect parse(format(key)).letters == [letter]
}

test "a key that's written by hand may be in any order, with short names" {
  key = parse(
    "\u{feff}\r\ncolours red white blue\r\nspare b r b\r\n# w r w\r\n\r\nstart r r w\r\nA r r b"
  )
  expect key.letters == ['#', 'A']
  expect key.code.words == [[0, 0, 1], [1, 0, 1], [0, 0, 2], [2, 0, 2]]
}

fn problem_with(text: Str) -> Text {
  _ = parse(text) catch e { return e.reason }
  "none"
}

test problem_with {
  " \n"                              => "it's empty"
  "start a b"                        => "line 1: a key begins with the word colours"
  "colours a A"                      => "line 1: the colour A is listed twice"
  "colours a b"                      => "it needs exactly one start word"
  "colours a b\nstart a\nstart b"    => "it needs exactly one start word"
  "colours a b\nstart"               => "line 2: the word has no colours"
  "colours a b\nstart c"             => "line 2: c isn't one of the key's colours"
  "colours a b\nstop a"              => "line 2: stop isn't start, space, spare or one character"
  "colours a b\nX a\nstart a b"      => "line 2: the word isn't as long as the start word"
  "colours a b\nX a b\nstart a b"    => "line 2: another line has the same word"
  "colours a b c\nstart a\nX b\nX c" => "X has two words"
}

test "a key that isn't comma-free is refused, even if the fault is in a spare word" {
  expect problem_with("colours a b c d\nspare b c\nstart a b\nX c d")
    == "line 2: not comma-free: this word appears 1 row into the words of lines 3 and 4"
}
