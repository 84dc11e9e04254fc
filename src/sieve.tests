import ./bracelet
import ./edits { all_edits }
import ./samples { small_checked_key, small_key }

// One that let more through would still give the right repairs, but slowly.
test "just the edits that make a bracelet get through" (picks: List<u8>, slip: u8, at: u16) {
  key = each(small_key(), small_checked_key())
  message = picks.first_items(8).map(pick => key.letters[Int(pick) % key.letters.size]) + ['A']
  woven = bracelet.weave(key, message)
  actions = all_edits(3)
  rows = actions[Int(slip) % actions.size].apply(woven, Int(at) % woven.size)
  filter = Sieve.new(key, rows)
  for row in 0..rows.size {
    for action in actions {
      reads = bracelet.message_of(key, action.apply(rows, row)) is not none
      expect filter.lets_through(action, row) == reads
    }
  }
}

test "only the rows of a spoiled word may be wrong" {
  key = each(small_key(), small_checked_key())
  var rows = bracelet.weave(key, "BA é".char_list())
  rows[7] = 2
  filter = Sieve.new(key, rows)
  for row in 0..rows.size { expect filter.may_be_wrong(row) == (6 <= row < 9) }
}
