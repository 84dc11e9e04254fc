import ./plain { all_words, words_of }
import ./reference/repairs as reference { PlainKey }
import ./samples { key_of }

test "every short loop is read the way round that the plain version says" {
  (colours, text, longest) = each(
    (4, "1 2 0 3", 5),
    (3, "10 20 12", 8),
    (3, "001 002 101 102 112 201", 9),
    (2, "0001 1101 1001", 12),
  )
  words = words_of(text)
  letters = "VWXYZ".char_list().first_items(words.size - each(1, 2))
  model = PlainKey { colours, words, letters, is_checked: each(false, true) }
  key = key_of(model)
  for size in 0..=longest {
    for rows in all_words(colours, size) {
      if model.read_either_way(rows) is some((message, is_turned)) {
        expect choose(key, rows) == Choice { message, is_turned }
        expect is_doubtful(key, rows) == model.is_doubtful(rows)
      } else if model.read(rows.reversed()) is none {
        expect choose(key, rows) fails Refusal { reads_in_reverse: false, .. }
      } else {
        expect choose(key, rows) fails Refusal { reads_in_reverse: true, .. }
      }
    }
  }
}
