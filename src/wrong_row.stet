// Loops that are a bracelet with one wrong row, which the claims call *spoiled*.
import ./bracelet { carries, differ_only_at }
import ./code { Colour }
import ./edits { Edit }
import ./key { Key }
import ./sieve { Sieve }

// Says that these rows are some bracelet, cut anywhere, with one row in another colour.
pub spec fn is_spoiled(key: Key, rows: [Colour]) -> Bool {
  any woven: List<Colour> {
    any message: List<Char> {
      any row: Int {
        carries(key, woven, message) and differ_only_at(woven, rows, row)
      }
    }
  }
}

// A check word catches every wrong row.
pub proof fn spoiled_is_no_bracelet(key: Key, rows: [Colour]) {
  claim every said: List<Char> {
    if key.is_checked and is_spoiled(key, rows) { not carries(key, rows, said) }
  } by {
    prove every woven: List<Colour> {
      every message: List<Char> {
        every row: Int {
          if carries(key, woven, message) and differ_only_at(woven, rows, row) {
            not carries(key, rows, said)
          }
        }
      }
    } by {
      bracelet.wrong_row_is_refused(key, woven, message, rows, row)
    }
  }
}

// Tries the other colours in each row, and stops at the first that makes a bracelet.
pub fn has_one_wrong_row(key: Key, rows: [Colour]) -> Bool {
  claim result == is_spoiled(key, rows)

  if not bracelet.is_whole_words(key, rows.size) { return false }
  filter = Sieve.new(key, rows)
  for row in 0..rows.size {
    // No earlier row is the wrong one.
    invariant every woven: List<Colour> {
      every message: List<Char> {
        every done in 0..row {
          not (carries(key, woven, message) and differ_only_at(woven, rows, done))
        }
      }
    }

    proof wrong_row_is_a_change(key, rows, row)
    if not filter.may_be_wrong(row) { continue }
    for colour in 0..key.palette.names.size {
      // If this row is, it should have none of the colours that were tried.
      invariant every woven: List<Colour> {
        every message: List<Char> {
          if carries(key, woven, message) and differ_only_at(woven, rows, row) {
            woven[row] >= colour
          }
        }
      }

      action = Edit.change(colour)
      if colour == rows[row] or not filter.lets_through(action, row) { continue }
      if bracelet.message_of(key, action.apply(rows, row)) is not none { return true }
    }
  }

  false
}

// Changing a wrong row back to one of the key's colours gives the bracelet again.
proof fn wrong_row_is_a_change(key: Key, rows: [Colour], row: Int) {
  claim every woven: List<Colour> {
    every message: List<Char> {
      if carries(key, woven, message) and differ_only_at(woven, rows, row) {
        woven[row] < key.palette.names.size and Edit.change(woven[row]).applied(rows, row) == woven
      }
    }
  } by {
    bracelet.has_only_key_colours(key, woven, message)
  }
}
