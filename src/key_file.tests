import random
import ./alphabet { text_of }
import ./bracelet
import ./samples { small_checked_key, small_key }

const sample = """
  colours red white blue

  start  red    red    white
  A      red    red    blue
  B      white  red    white
  space  white  red    blue
  é      white  white  blue
  spare  blue   red    blue

  """

test "a key is written as a table, and read back" {
  expect format(small_key()) == sample
  expect format(parse(sample)) == sample
}

// The plain version, which makes a Text for every cell.
fn plain_format(key: Key) -> Text {
  var lines: List<List<Text>> = [plain_line(key, "start", key.start_word())]
  for index, word in key.letter_words() {
    lines.push(plain_line(key, label(key.letters[index]), word))
  }

  for word in key.code.words[key.letters.size + 1..] { lines.push(plain_line(key, "spare", word)) }
  "colours {key.palette.names.join(" ")}\n\n{unicode.format_table(lines, [])}"
}

fn plain_line(key: Key, meaning: Str, word: Word) -> List<Text> {
  var cells = key.palette.names_of(word)
  cells.insert(0, meaning)
  cells
}

test "its columns line up as a table's do, with any names" (name: List<Char>, letter: Char) {
  odd = each("赤", "\u{301}", "🇫🇷", "❤\u{fe0f}", "light-blue")
  var names: List<Text> = ["x{text_of(name.filter(c => unicode.is_printable(c)))}", odd, "y"]
  names.swap(1, each(0..3))
  palette = Palette.new(names) catch _ { return }
  key = Key.new(palette, small_key().code, ['語', letter]) catch _ { return }
  expect format(key) == plain_format(key)
}

test "a key with any letter is read back" (letter: Char) {
  if not unicode.is_printable(letter) { return }
  key = Key.new(small_key().palette, small_key().code, [letter])
  expect parse(format(key)).letters == [letter]
}

// The proof is about calls that return, so this also shows that neither of them panics.
test "a key is read back whole, even if its names look like one another or like its meanings" {
  names: List<Text> =
    each(["start", "spare", "colours"], ["blue", "bluebell", "B"], ["\u{301}", "\u{fe0f}", "赤"])
  letters = each("", " ", "\u{301}#sS,").char_list()
  key = Key.new(Palette.new(names), small_key().code, letters, each(false, true))
  loaded = printed_and_loaded(key)
  expect loaded.palette.names == names and loaded.code == key.code and loaded.letters == letters
  expect loaded.is_checked == key.is_checked
}

test "a key that's written by hand may be in any order, with short names" {
  key = parse(
    "\u{feff}\r\ncolours red white blue\r\nspare b r b\r\n# w r w\r\n\r\nstart r r w\r\nA r r b"
  )
  expect key.letters == ['#', 'A']
  expect key.code.words == [[0, 0, 1], [1, 0, 1], [0, 0, 2], [2, 0, 2]]
}

fn problem_with(text: Str) -> Text {
  _ = parse(text) catch e { return e.reason }
  "none"
}

test problem_with {
  " \n"                              => "it's empty"
  "start a b"                        => "line 1: a key begins with the word colours"
  "colours a A"                      => "line 1: the colour A is listed twice"
  "colours a b"                      => "it needs exactly one start word"
  "colours a b\nstart a\nstart b"    => "it needs exactly one start word"
  "colours a b\nstart"               => "line 2: the word has no colours"
  "colours a b\nstart c"             => "line 2: c isn't one of the key's colours"
  "colours a b\nstop a"              => "line 2: stop isn't start, space, spare or one character"
  "colours a b\nX a\nstart a b"      => "line 2: the word isn't as long as the start word"
  "colours a b\nX a b\nstart a b"    => "line 2: another line has the same word"
  "colours a b c\nstart a\nX b\nX c" => "X has two words"
}

test "a key that isn't comma-free is refused, even if the fault is in a spare word" {
  expect problem_with("colours a b c d\nspare b c\nstart a b\nX c d")
    == "line 2: not comma-free: this word appears 1 row into the words of lines 3 and 4"
}

test "a checked key says so once, below its colours, and has a word besides the start" {
  expect problem_with("colours a b\r\nstart a\r\n\t checked \r\nspare b") == "none"
  expect problem_with("colours a b\nchecked\nstart a\nX b\nchecked")
    == "line 5: another line already says checked"
  expect problem_with("checked\ncolours a b\nstart a\nX b")
    == "line 1: a key begins with the word colours"
  expect problem_with("colours a b\nstart a\nchecked b")
    == "line 3: checked isn't start, space, spare or one character"
  expect problem_with("colours a b\nchecked\nstart a")
    == "a checked key needs a word besides the start"
}

test "reordering lines and lettering a spare word change no bracelet" (seed: u32, picks: List<u8>) {
  key = small_checked_key()
  text = format(key).replace("spare", each("spare", "Z"))
  var lines = text.lines(), rng = random.new(seed)
  rng.shuffle(edit lines[1..])
  message = picks.map(pick => key.letters[Int(pick) % key.letters.size])
  expect bracelet.weave(parse(lines.join("\n")), message) == bracelet.weave(key, message)
}
