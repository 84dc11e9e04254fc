// Why a bracelet with one slip is always repaired: each slip is undone by an edit that's tried.
part of repairs

// Says that if this edit gives a message, then that has been found.
spec fn covers(
  key: Key,
  rows: [Colour],
  found: Map<List<Char>, Repair>,
  action: Edit,
  row: Int,
) -> Bool {
  every message: List<Char> {
    if is_repair(key, rows, action, row, message) { found.has(message) }
  }
}

// The rows are a bracelet that's been cut anywhere, and the slip is a wrong, missing or extra row.
pub proof fn slip_is_repaired(
  key: Key,
  rows: [Colour],
  message: List<Char>,
  slip: Edit,
  row: Size,
  typed: List<Colour>,
) {
  require carries(key, rows, message)
  require slip.can_be_at(row, rows.size), typed == slip.applied(rows, row)
  claim if find(key, typed) returns found { found.has(message) }

  bracelet.has_only_key_colours(key, rows, message)
  match slip {
    :change(_) => { prove Edit.change(rows[row]).applied(typed, row) == rows }
    :add(_) => { prove Edit.take_out.applied(typed, row) == rows }
    :take_out => if row < typed.size {
      prove Edit.add(rows[row]).applied(typed, row) == rows
      prove is_repair(key, typed, :add(rows[row]), row, message)
    } else {
      // The last row is put back before the first, which only moves the cut.
      prove Edit.add(rows[row]).applied(typed, 0) == bracelet.cut(rows, row)
      bracelet.another_cut_carries(key, rows, message, row)
      prove is_repair(key, typed, :add(rows[row]), 0, message)
    }
  }
}

// So is one that's typed backwards, unless the slip has made another bracelet.
pub proof fn backward_slip_is_repaired(
  key: Key,
  rows: [Colour],
  message: List<Char>,
  slip: Edit,
  row: Size,
  typed: List<Colour>,
) {
  require carries(key, rows, message)
  require slip.can_be_at(row, rows.size), typed.reversed() == slip.applied(rows, row)
  require every other: List<Char> { not carries(key, typed.reversed(), other) }
  claim if find(key, typed) returns found { found.has(message) }
}

proof fn should_be_key_colour(key: Key, rows: [Colour], row: Int) {
  claim every colour: Colour {
    every message: List<Char> {
      if 0 <= row < rows.size and carries(key, Edit.change(colour).applied(rows, row), message) {
        colour < key.palette.names.size
      }
    }
  } by {
    bracelet.has_only_key_colours(key, Edit.change(colour).applied(rows, row), message)
  }
}

// A row that's knotted in another colour is a wrong row.
pub proof fn changed_row_is_wrong(
  key: Key,
  rows: [Colour],
  message: List<Char>,
  wrong: [Colour],
  row: Int,
) {
  require carries(key, rows, message), bracelet.differ_only_at(rows, wrong, row)
  claim is_wrong_row(key, wrong, row)

  // Changing it back gives the bracelet again.
  prove Edit.change(rows[row]).applied(wrong, row) == rows
}
