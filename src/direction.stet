// Chooses which way round to read a loop, since it doesn't show which way it was woven.
import ./bracelet { Misreading }
import ./code { Colour }
import ./key { Key }
import ./repairs

pub data Choice { message: List<Char>, is_turned: Bool }

// The misreading is of the rows as they were typed.
pub data Refusal { misreading: Misreading, reads_in_reverse: Bool }

// Reads a loop as it was typed, or failing that in reverse.
pub fn choose(key: Key, rows: [Colour]) -> Choice {
  reading = bracelet.read(key, rows) catch misreading {
    message = bracelet.message_of(key, rows.reversed())
      else fail Refusal { misreading, reads_in_reverse: false }

    // One wrong row can make another bracelet in reverse, and a checked key still has to catch it.
    if key.is_checked and repairs.has_one_wrong_row(key, rows) {
      fail Refusal { misreading, reads_in_reverse: true }
    }

    return Choice { message, is_turned: true }
  }

  Choice { message: reading.message, is_turned: false }
}
