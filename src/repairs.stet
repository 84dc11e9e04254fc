// Finds the ways to make a bracelet from a loop by editing one row.
import ./bracelet { carries }
import ./code { Colour }
import ./edits { Edit, all_edits }
import ./key { Key }
import ./sieve { Sieve }

part proofs/repairs

pub data Repair { row: Size, action: Edit }

// Says that this edit makes the bracelet of this message. No row is added after the last.
pub spec fn is_repair(key: Key, rows: [Colour], action: Edit, row: Int, message: [Char]) -> Bool {
  action.can_be_at(row, rows.size)
    and (row < rows.size or row == 0)
    and action.uses_only(key.palette.names.size)
    and carries(key, action.applied(rows, row), message)
}

// The first repair that gives each message, in order of row and then of edit.
pub fn find(key: Key, rows: [Colour]) -> Map<List<Char>, Repair> {
  claim every message, repair in result { is_repair(key, rows, repair.action, repair.row, message) }
  claim every message: List<Char> {
    every action: Edit {
      every row: Int {
        if is_repair(key, rows, action, row, message) { result.has(message) }
      }
    }
  }

  actions = all_edits(key.palette.names.size)
    .filter(action => is_whole_words(key, rows.size + action.growth()))
  filter = Sieve.new(key, rows)
  var found = Map<List<Char>, Repair>()

  // A row can be added even to a loop that has none.
  for row in 0..max(rows.size, 1) {
    invariant every done in 0..row {
      every action in actions { covers(key, rows, found, action, done) }
    }

    for at, action in actions {
      invariant every done in 0..row {
        every other in actions { covers(key, rows, found, other, done) }
      }

      invariant every done in actions[..at] { covers(key, rows, found, done, row) }

      if not filter.lets_through(action, row) { continue }
      message = bracelet.message_of(key, action.apply(rows, row)) else continue
      if not found.has(message) { found[message] = Repair { row, action } }
    }
  }

  found
}

// Says that giving this row another colour makes a bracelet.
pub spec fn is_wrong_row(key: Key, rows: [Colour], row: Int) -> Bool {
  any colour: Colour { should_be(key, rows, row, colour) }
}

spec fn should_be(key: Key, rows: [Colour], row: Int, colour: Colour) -> Bool {
  0 <= row < rows.size and colour != rows[row] and any message: List<Char> {
    carries(key, Edit.change(colour).applied(rows, row), message)
  }
}

// Says whether changing one row's colour can make a bracelet. Unlike `find`, it stops at the first.
pub fn has_one_wrong_row(key: Key, rows: [Colour]) -> Bool {
  claim result == any row in 0..rows.size { is_wrong_row(key, rows, row) }

  if not is_whole_words(key, rows.size) { return false }
  filter = Sieve.new(key, rows)
  for row in 0..rows.size {
    for colour in 0..key.palette.names.size {
      invariant every done: Colour {
        if done < colour { not should_be(key, rows, row, done) }
      }

      action = Edit.change(colour)
      if colour == rows[row] or not filter.lets_through(action, row) { continue }
      if bracelet.message_of(key, action.apply(rows, row)) is not none {
        prove should_be(key, rows, row, colour)
        return true
      }
    }

    proof should_be_key_colour(key, rows, row)
  }

  false
}

fn is_whole_words(key: Key, size: Int) -> Bool {
  size % key.code.length == 0 and size >= (1 + key.check_count()) * key.code.length
}
