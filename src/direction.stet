// Chooses which way round to read a loop, since it doesn't show which way it was woven.
import ./bracelet { Misreading, carries }
import ./code { Colour }
import ./key { Key }
import ./wrong_row { has_one_wrong_row, is_spoiled }

pub data Choice { message: List<Char>, is_turned: Bool }

// The misreading is of the rows as they were typed.
pub data Refusal { misreading: Misreading, reads_in_reverse: Bool }

// Reads a loop as it was typed, or failing that in reverse.
pub fn choose(key: Key, rows: [Colour]) -> Choice {
  // A loop that reads as typed is never turned round.
  claim every message: List<Char> {
    if carries(key, rows, message) {
      succeeds and result.message == message and not result.is_turned
    }
  }

  // The rows are exactly the message's bracelet, in the direction that's reported.
  claim if succeeds {
    if result.is_turned {
      carries(key, rows.reversed(), result.message)
    } else {
      carries(key, rows, result.message)
    }
  }

  // Wherever a checked bracelet is cut, it's refused if one row has another colour.
  claim if key.is_checked and is_spoiled(key, rows) { fails } by {
    wrong_row.spoiled_is_no_bracelet(key, rows)
  }

  // No other loop that reads in reverse is refused.
  claim every message: List<Char> {
    if fails and carries(key, rows.reversed(), message) { key.is_checked and is_spoiled(key, rows) }
  }

  reading = bracelet.read(key, rows) catch misreading {
    message = bracelet.message_of(key, rows.reversed())
      else fail Refusal { misreading, reads_in_reverse: false }

    // One wrong row can make another bracelet in reverse, and a checked key still has to catch it.
    if key.is_checked and has_one_wrong_row(key, rows) {
      fail Refusal { misreading, reads_in_reverse: true }
    }

    return Choice { message, is_turned: true }
  }

  Choice { message: reading.message, is_turned: false }
}

// Says whether a loop that reads as typed could also be a checked bracelet with one wrong row,
// typed backwards.
pub fn is_doubtful(key: Key, rows: [Colour]) -> Bool {
  claim result == (key.is_checked and is_spoiled(key, rows.reversed()))

  key.is_checked and has_one_wrong_row(key, rows.reversed())
}
