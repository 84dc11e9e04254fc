// Finds the ways to make a bracelet from a loop by editing one row.
import ./bracelet { carries }
import ./code { Colour }
import ./edits { Edit, all_edits }
import ./key { Key }
import ./sieve { Sieve }

part proofs/repairs

// The row is counted as it was typed, even if the loop is then to be read backwards.
pub data Repair { row: Size, action: Edit, is_backwards: Bool }

spec fn facing(rows: [Colour], is_backwards: Bool) -> [Colour] {
  if is_backwards { rows.reversed() } else { rows }
}

// Says that this repair makes the bracelet of this message. No row is added after the last.
pub spec fn is_repair(key: Key, rows: [Colour], repair: Repair, message: [Char]) -> Bool {
  Repair { row, action, is_backwards } = repair
  action.can_be_at(row, rows.size)
    and (row < rows.size or row == 0)
    and action.uses_only(key.palette.names.size)
    and carries(key, facing(action.applied(rows, row), is_backwards), message)
}

// The first repair that gives each message, for a loop that doesn't read as typed. Those that are
// read backwards come last, and a loop that already reads in reverse has none.
pub fn find(key: Key, rows: [Colour]) -> Map<List<Char>, Repair> {
  claim every message, repair in result { is_repair(key, rows, repair, message) }
  claim every message: List<Char> {
    every repair: Repair {
      if is_repair(key, rows, repair, message)
          and (not repair.is_backwards or bracelet.message_of(key, rows.reversed()) is none) {
        result.has(message)
      }
    }
  }

  var found = find_one_way(key, rows, is_backwards: false)
  if bracelet.message_of(key, rows.reversed()) is not none { return found }
  for message, repair in find_one_way(key, rows, is_backwards: true) {
    if not found.has(message) { found[message] = repair }
  }

  found
}

// The first repair that gives each message in one direction, in order of row and then of edit.
pub fn find_one_way(key: Key, rows: [Colour], is_backwards: Bool) -> Map<List<Char>, Repair> {
  claim every message, repair in result { is_repair(key, rows, repair, message) }
  claim every message: List<Char> {
    every repair: Repair {
      if repair.is_backwards == is_backwards and is_repair(key, rows, repair, message) {
        result.has(message)
      }
    }
  }

  actions = all_edits(key.palette.names.size)
    .filter(action => bracelet.is_whole_words(key, rows.size + action.growth()))
  as_read = if is_backwards { rows.reversed() } else { copy rows }
  filter = Sieve.new(key, as_read)
  var found = Map<List<Char>, Repair>()

  // A row can be added even to a loop that has none.
  for row in 0..max(rows.size, 1) {
    for at, action in actions {
      invariant every done in 0..row {
        every other in actions {
          covers(key, rows, found, Repair { row: done, action: other, is_backwards })
        }
      }

      invariant every done in actions[..at] {
        covers(key, rows, found, Repair { row, action: done, is_backwards })
      }

      // Rows are tried in the order that they were typed, whichever way the loop is read.
      place = if is_backwards { action.mirrored_row(row, rows.size) } else { row }
      prove action.applied(as_read, place) == facing(action.applied(rows, row), is_backwards)

      if not filter.lets_through(action, place) { continue }
      message = bracelet.message_of(key, action.apply(as_read, place)) else continue
      if not found.has(message) { found[message] = Repair { row, action, is_backwards } }
    }
  }

  found
}
