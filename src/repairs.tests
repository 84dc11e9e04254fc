import random
import ./plain { all_words, words_of }
import ./reference/repairs as reference { PlainKey }
import ./samples { drawn_key, key_of, with_drawn_slip }
import ./wrong_row

fn in_words(repair: Repair) -> Text {
  step = match repair.action {
    :change(colour) => "change {repair.row} to {colour}"
    :take_out => "take out {repair.row}"
    :add(colour) => "add {colour} before {repair.row}"
  }

  if repair.direction is :backwards { "{step}, backwards" } else { step }
}

// The directions that the plain version tries. It also repairs a loop that already reads.
fn find_all(key: Key, rows: [Colour]) -> Map<List<Char>, Repair> {
  reads_backwards = bracelet.message_of(key, rows.reversed()) is not none
  find(key, rows, if reads_backwards { [:as_typed] } else { [:as_typed, :backwards] })
}

fn compare(key: Key, model: PlainKey, rows: [Colour]) {
  expect bracelet.message_of(key, rows) == model.read(rows)
  expect find_all(key, rows).map((said, repair) => (in_words(repair), copy said))
    == model.repairs(rows)
  expect wrong_row.has_one_wrong_row(key, rows) == model.has_one_wrong_row(rows)
}

test "every short loop reads and is repaired as the plain version says" {
  (colours, text, longest) =
    each((3, "1 2 0", 5), (3, "10 20 12", 7), (2, "011 001", 10), (2, "0001 1101 1001", 9))
  words = words_of(text)
  letters = "XY".char_list().first_items(each(0..words.size))
  model = PlainKey { colours, words, letters, is_checked: each(false, true) }
  key = key_of(model)
  for size in 0..=longest {
    for rows in all_words(colours, size) { compare(key, model, rows) }
  }
}

test "a bracelet with slips is repaired as the plain version says" (seed: u32) {
  var rng = random.new(seed)
  model = drawn_key(edit rng)
  key = key_of(model)
  for size in 0..6 {
    message = List.filled_by(size, _ => key.letters[rng.below(key.letters.size)])
    var rows = bracelet.weave(key, message)
    expect rows == model.weave(message)
    for slips in 1..=2 {
      rows = with_drawn_slip(rows, model.colours, edit rng)
      compare(key, model, rows)
      if slips == 1 { expect find_all(key, rows).has(message) }
      if rows.is_empty() { break }
    }
  }
}
