// Finds the ways to make a bracelet from a loop by editing one row.
import ./bracelet { carries }
import ./code { Colour }
import ./direction { Direction }
import ./edits { Edit, all_edits }
import ./key { Key }
import ./sieve { Sieve }

part proofs/repairs

// The row is counted as it was typed, even if the loop is then to be read backwards.
pub data Repair { row: Size, action: Edit, direction: Direction }

spec fn facing(rows: [Colour], direction: Direction) -> [Colour] {
  if direction is :backwards { rows.reversed() } else { rows }
}

// Says that this repair makes the bracelet of this message. No row is added after the last.
pub spec fn is_repair(key: Key, rows: [Colour], repair: Repair, message: [Char]) -> Bool {
  Repair { row, action, direction } = repair
  action.can_be_at(row, rows.size)
    and (row < rows.size or row == 0)
    and action.uses_only(key.palette.names.size)
    and carries(key, facing(action.applied(rows, row), direction), message)
}

// The first repair that gives each message, in order of direction, then of row and then of edit.
pub fn find(key: Key, rows: [Colour], directions: [Direction]) -> Map<List<Char>, Repair> {
  claim every message, repair in result { is_repair(key, rows, repair, message) }
  claim every message: List<Char> {
    every repair: Repair {
      if directions.has(repair.direction) and is_repair(key, rows, repair, message) {
        result.has(message)
      }
    }
  }

  var found = Map<List<Char>, Repair>()
  for direction in directions { add_repairs(edit found, key, rows, direction) }
  found
}

fn add_repairs(
  edit found: Map<List<Char>, Repair>,
  key: Key,
  rows: [Colour],
  direction: Direction,
) {
  proved require every message, repair in found { is_repair(key, rows, repair, message) }
  claim every message, repair in found { is_repair(key, rows, repair, message) }
  claim every message, _ in old found { found.has(message) }
  claim every message: List<Char> {
    every repair: Repair {
      if repair.direction == direction and is_repair(key, rows, repair, message) {
        found.has(message)
      }
    }
  }

  actions = all_edits(key.palette.names.size)
    .filter(action => bracelet.is_whole_words(key, rows.size + action.growth()))
  as_read = if direction is :backwards { rows.reversed() } else { copy rows }
  filter = Sieve.new(key, as_read)

  // A row can be added even to a loop that has none.
  for row in 0..max(rows.size, 1) {
    for at, action in actions {
      invariant every done in 0..row {
        every other in actions {
          covers(key, rows, found, Repair { row: done, action: other, direction })
        }
      }

      invariant every done in actions[..at] {
        covers(key, rows, found, Repair { row, action: done, direction })
      }

      // Rows are tried in the order that they were typed, whichever way the loop is read.
      place = if direction is :backwards { action.mirrored_row(row, rows.size) } else { row }
      prove action.applied(as_read, place) == facing(action.applied(rows, row), direction)

      if not filter.lets_through(action, place) { continue }
      message = bracelet.message_of(key, action.apply(as_read, place)) else continue
      if not found.has(message) { found[message] = Repair { row, action, direction } }
    }
  }
}
