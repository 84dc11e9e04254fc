import ./plain { all_words, words_of }
import ./reference/repairs as reference { PlainKey }
import ./samples { key_of }

fn compare_reading(key: Key, model: PlainKey, rows: [Colour]) {
  backwards = model.read(rows.reversed())
  if model.read_either_way(rows) is some((message, is_turned)) {
    expect interpret(key, rows) == Interpretation {
      message,
      is_turned,
      other_message: if backwards == message { none } else { backwards },
      is_spoiled_backwards: model.is_spoiled_backwards(rows),
    }
  } else if backwards is none {
    expect interpret(key, rows) fails Refusal { has_two_explanations: false, .. }
  } else {
    expect interpret(key, rows) fails Refusal { has_two_explanations: true, .. }
  }
}

fn compare_plan(key: Key, model: PlainKey, rows: [Colour]) {
  (message, backwards) = (model.read(rows), model.read(rows.reversed()))
  var directions = List<Direction>()
  if message is none { directions.push(:as_typed) }
  if (message is none and backwards is none)
      or (message is not none and model.is_spoiled_backwards(rows)) {
    directions.push(:backwards)
  }

  other = if backwards == message { none } else { backwards }
  expect plan_repair(key, rows) == RepairPlan { message, other_message: other, directions }
}

test "every short loop is read and repaired the way round that the plain version says" {
  (colours, text, longest) = each(
    (4, "1 2 0 3", 5),
    (3, "10 20 12", 8),
    (3, "001 002 101 102 112 201", 9),
    (2, "0001 1101 1001", 12),
  )
  words = words_of(text)
  letters = "VWXYZ".char_list().first_items(words.size - each(1, 2))
  model = PlainKey { colours, words, letters, is_checked: each(false, true) }
  key = key_of(model)
  for size in 0..=longest {
    for rows in all_words(colours, size) {
      compare_reading(key, model, rows)
      compare_plan(key, model, rows)
    }
  }
}
