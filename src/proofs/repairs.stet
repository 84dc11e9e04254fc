// Why a bracelet with one slip is always repaired: each slip is undone by an edit that's tried.
part of repairs

// Says that if this repair gives a message, then that has been found.
spec fn covers(key: Key, rows: [Colour], found: Map<List<Char>, Repair>, repair: Repair) -> Bool {
  every message: List<Char> {
    if is_repair(key, rows, repair, message) { found.has(message) }
  }
}

// The rows are a bracelet that's been cut anywhere, and the slip is a wrong, missing or extra row.
pub proof fn slip_is_repaired(
  key: Key,
  rows: [Colour],
  message: List<Char>,
  slip: Edit,
  row: Size,
  typed: List<Colour>,
  directions: [Direction],
) {
  require carries(key, rows, message), directions.has(:as_typed)
  require slip.can_be_at(row, rows.size), typed == slip.applied(rows, row)
  claim if find(key, typed, directions) returns found { found.has(message) }

  slip_is_undone(key, rows, message, slip, row, typed, :as_typed)
}

// So is one that's typed backwards, if that direction is tried.
pub proof fn backward_slip_is_repaired(
  key: Key,
  rows: [Colour],
  message: List<Char>,
  slip: Edit,
  row: Size,
  typed: List<Colour>,
  directions: [Direction],
) {
  require carries(key, rows, message), directions.has(:backwards)
  require slip.can_be_at(row, rows.size), typed.reversed() == slip.applied(rows, row)
  claim if find(key, typed, directions) returns found { found.has(message) }

  // The same slip, at the mirrored row of the reversed bracelet, gives the rows that were typed.
  mirrored = slip.mirrored_row(row, rows.size)
  slip_is_undone(key, rows.reversed(), message, slip, mirrored, typed, :backwards)
}

// Some repair puts the rows back as they were, in the direction that the bracelet reads.
proof fn slip_is_undone(
  key: Key,
  rows: [Colour],
  message: [Char],
  slip: Edit,
  row: Size,
  typed: List<Colour>,
  direction: Direction,
) {
  require carries(key, facing(rows, direction), message)
  require slip.can_be_at(row, rows.size), typed == slip.applied(rows, row)
  claim any repair: Repair {
    repair.direction == direction and is_repair(key, typed, repair, message)
  }

  bracelet.has_only_key_colours(key, facing(rows, direction), message)

  match slip {
    :change(_) => {
      prove is_repair(key, typed, Repair { row, action: :change(rows[row]), direction }, message)
    }
    :add(_) => {
      prove is_repair(key, typed, Repair { row, action: :take_out, direction }, message)
    }
    :take_out => if row < typed.size {
      prove Edit.add(rows[row]).applied(typed, row) == rows
      prove is_repair(key, typed, Repair { row, action: :add(rows[row]), direction }, message)
    } else {
      // The last row is put back before the first, which only moves the cut.
      at = if direction is :backwards and row > 0 { 1 } else { row }
      prove facing(Edit.add(rows[row]).applied(typed, 0), direction)
        == bracelet.cut(facing(rows, direction), at)
      bracelet.another_cut_carries(key, facing(rows, direction), message, at)
      prove is_repair(key, typed, Repair { row: 0, action: :add(rows[row]), direction }, message)
    }
  }
}
