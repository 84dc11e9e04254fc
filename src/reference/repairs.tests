// Check words, repairs and reading backwards, written slowly from the words of the tickets that
// asked for them. None of the program's code is called.

// The first word is the start, then come the letters' words, and the rest are spare.
pub data PlainKey { colours: Size, words: List<List<Size>>, letters: List<Char>, is_checked: Bool }

pub fn PlainKey.weave(self, message: [Char]) -> List<Size> {
  numbered = @words[1..].sorted()
  var rows = copy @words[0], total = 0
  for letter in message {
    word = @words[1 + (@letters.find(letter) else panic("it's a letter"))]
    rows.extend(word)
    total += 1 + (numbered.find(word) else panic("it's numbered"))
  }

  if @is_checked {
    number = total % numbered.size + 1
    rows.extend(numbered[number - 1])
  }

  rows
}

// Guesses a message at every cut, and keeps the one that weaves these very rows.
pub fn PlainKey.read(self, rows: [Size]) -> List<Char>? {
  for at in 0..rows.size {
    turned = rows[at..] + rows[..at]
    if turned.first_items(@words[0].size) != @words[0] { continue }
    var words = turned.chunks(@words[0].size).list()
    if @is_checked { _ = words.pop() }
    message = words.filter_map(word => @letters.get((try @words.find(word)) - 1))
    if @weave(message) == turned { return message }
  }

  none
}

// The message, and whether the loop was turned round. A checked key refuses one wrong row even so.
pub fn PlainKey.read_either_way(self, rows: [Size]) -> (List<Char>, Bool)? {
  if @read(rows) is some(message) { return (message, false) }
  backwards = try @read(rows.reversed())
  if @is_checked and @has_one_wrong_row(rows) { none } else { (backwards, true) }
}

// Whether a loop that reads as typed needs the warning about a wrong row.
pub fn PlainKey.is_spoiled_backwards(self, rows: [Size]) -> Bool {
  @is_checked and @has_one_wrong_row(rows.reversed())
}

pub fn PlainKey.has_one_wrong_row(self, rows: [Size]) -> Bool {
  for row in 0..rows.size {
    for colour in 0..@colours {
      changed = rows[..row] + [colour] + rows[row + 1..]
      if changed != rows and @read(changed) is not none { return true }
    }
  }

  false
}

// Each repair's words, and its message. Rows and colours are counted from 0.
pub fn PlainKey.repairs(self, rows: [Size]) -> List<(Text, List<Char>)> {
  var tries = List<(Text, List<Size>)>()
  for row in 0..=rows.size {
    if row < rows.size {
      for colour in 0..@colours {
        var changed = copy rows
        changed[row] = colour
        tries.push(("change {row} to {colour}", changed))
      }

      var shorter = copy rows
      _ = shorter.remove(row)
      tries.push(("take out {row}", shorter))
    }

    for colour in 0..@colours {
      var longer = copy rows
      longer.insert(row, colour)
      tries.push(("add {colour} before {row}", longer))
    }
  }

  if @read(rows.reversed()) is none {
    tries.append(tries.map(((words, edited)) => ("{words}, backwards", edited.reversed())))
  }

  var repairs = List<(Text, List<Char>)>()
  for (words, edited) in tries {
    message = @read(edited) else continue
    if repairs.all(earlier => earlier.1 != message) { repairs.push((words, message)) }
  }

  repairs
}
