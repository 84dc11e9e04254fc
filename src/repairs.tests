import random
import sim
import ./families { Families }
import ./plain { all_words, words_of }
import ./reference/repairs as reference { PlainKey }
import ./samples { key_of }
import ./search

fn in_words(repair: Repair) -> Text {
  match repair.action {
    :change(colour) => "change {repair.row} to {colour}"
    :take_out => "take out {repair.row}"
    :add(colour) => "add {colour} before {repair.row}"
  }
}

fn compare(key: Key, model: PlainKey, rows: [Colour]) {
  expect bracelet.message_of(key, rows) == model.read(rows)
  expect find(key, rows).map((said, repair) => (in_words(repair), copy said)) == model.repairs(rows)
  expect has_one_wrong_row(key, rows) == model.has_one_wrong_row(rows)
}

test "every short loop reads and is repaired as the plain version says" {
  (colours, text, longest) =
    each((3, "1 2 0", 5), (3, "10 20 12", 7), (2, "011 001", 10), (2, "0001 1101 1001", 9))
  words = words_of(text)
  letters = "XY".char_list().first_items(each(0..words.size))
  model = PlainKey { colours, words, letters, is_checked: each(false, true) }
  key = key_of(model)
  for size in 0..=longest {
    for rows in all_words(colours, size) { compare(key, model, rows) }
  }
}

// Any of a designed code's words may be the start, and any number of them may be spare.
fn drawn_key(edit rng: random.Rng) -> PlainKey {
  (colours, length) = sim.one_of([(5, 1), (4, 2), (3, 3), (4, 3), (3, 4), (2, 5)])
  var words = search.find_code(Families.new(colours, length), 100).code.words
  rng.shuffle(edit words)
  letters = key.usual_letters(2 + rng.below(words.size - 1))
  PlainKey { colours, words, letters, is_checked: rng.below(2) == 0 }
}

test "a bracelet with slips is repaired as the plain version says" (seed: u32) {
  var rng = random.new(seed)
  model = drawn_key(edit rng)
  key = key_of(model)
  for size in 0..6 {
    message = List.filled_by(size, _ => key.letters[rng.below(key.letters.size)])
    var rows = bracelet.weave(key, message)
    expect rows == model.weave(message)
    for slips in 1..=2 {
      colour = rng.below(model.colours)
      slip = [Edit.change(colour), :take_out, :add(colour)][rng.below(3)]
      rows = slip.apply(rows, rng.below(rows.size))
      at = rng.below(rows.size + 1)
      rows = rows[at..] + rows[..at]
      compare(key, model, rows)
      if slips == 1 { expect find(key, rows).has(message) }
      if rows.is_empty() { break }
    }
  }
}
