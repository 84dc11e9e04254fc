// Chooses which way round to read a loop, since it doesn't show which way it was woven.
import ./bracelet { Misreading, carries, differ_only_at }
import ./code { Colour }
import ./key { Key }
import ./repairs

part proofs/direction

pub data Choice { message: List<Char>, is_turned: Bool }

// The misreading is of the rows as they were typed.
pub data Refusal { misreading: Misreading, reads_in_reverse: Bool }

// Says that these rows are some bracelet, cut anywhere, with one row in another colour.
pub spec fn is_spoiled(key: Key, rows: [Colour]) -> Bool {
  any woven: List<Colour> {
    any message: List<Char> {
      any row: Int {
        carries(key, woven, message) and differ_only_at(woven, rows, row)
      }
    }
  }
}

// Reads a loop as it was typed, or failing that in reverse.
pub fn choose(key: Key, rows: [Colour]) -> Choice {
  // A loop that reads as typed is never turned round.
  claim every message: List<Char> {
    if carries(key, rows, message) {
      succeeds and result.message == message and not result.is_turned
    }
  }

  // The rows are exactly the message's bracelet, in the direction that's reported.
  claim if succeeds {
    if result.is_turned {
      carries(key, rows.reversed(), result.message)
    } else {
      carries(key, rows, result.message)
    }
  }

  // Wherever a checked bracelet is cut, it's refused if one row has another colour.
  claim every woven: List<Colour> {
    every message: List<Char> {
      every row: Int {
        if key.is_checked and carries(key, woven, message) and differ_only_at(woven, rows, row) {
          fails
        }
      }
    }
  } by {
    bracelet.wrong_row_is_refused(key, woven, message, rows, row)
    repairs.changed_row_is_wrong(key, woven, message, rows, row)
  }

  // No other loop that reads in reverse is refused.
  claim every message: List<Char> {
    if fails and carries(key, rows.reversed(), message) {
      key.is_checked and any row in 0..rows.size { repairs.is_wrong_row(key, rows, row) }
    }
  }

  reading = bracelet.read(key, rows) catch misreading {
    message = bracelet.message_of(key, rows.reversed())
      else fail Refusal { misreading, reads_in_reverse: false }

    // One wrong row can make another bracelet in reverse, and a checked key still has to catch it.
    if key.is_checked and repairs.has_one_wrong_row(key, rows) {
      fail Refusal { misreading, reads_in_reverse: true }
    }

    return Choice { message, is_turned: true }
  }

  Choice { message: reading.message, is_turned: false }
}

// Says whether a loop that reads as typed could also be a checked bracelet with one wrong row,
// typed backwards.
pub fn is_doubtful(key: Key, rows: [Colour]) -> Bool {
  claim result == (key.is_checked and is_spoiled(key, rows.reversed()))

  proof spoiled_has_wrong_row(key, rows.reversed())
  key.is_checked and repairs.has_one_wrong_row(key, rows.reversed())
}
