// A loop doesn't show which way it was woven. This decides which way round to read it and to repair
// it, by the ways in which it's a bracelet:
//
//   It reads         `read`                                `repair` tries
//   as typed         gives that message                    backwards, if it's spoiled that way
//   only backwards   turns it round, unless it's spoiled   as typed
//   neither way      refuses it                            as typed, and then backwards
//
// A spoiled loop is a bracelet with one wrong row. That only counts if the key is checked.
import ./bracelet { Misreading, carries, message_of }
import ./code { Colour }
import ./key { Key }
import ./wrong_row { is_spoiled }

pub type Direction = as_typed | backwards

pub data Interpretation {
  message: List<Char>,
  is_turned: Bool = false,
  // What the loop says in the other direction, if that's a different message.
  other_message: List<Char>? = none,
  // It reads as typed, but could also be a checked bracelet with one wrong row, typed backwards.
  is_spoiled_backwards: Bool = false,
}

pub data Refusal {
  // What's wrong with the rows as they were typed.
  misreading: Misreading,
  // It could be a good bracelet that was typed backwards, or one with a wrong row.
  has_two_explanations: Bool,
}

pub data RepairPlan {
  // What the loop already says as typed.
  message: List<Char>? = none,
  // What it says in the other direction, if that's a different message or its only one.
  other_message: List<Char>? = none,
  // Which ways round to look for repairs, in the order that they're listed.
  directions: List<Direction>,
}

type Readability =
  | as_typed(Interpretation)
  | only_backwards(message: List<Char>, Misreading)
  | neither_way(Misreading)

fn readability(key: Key, rows: [Colour]) -> Readability {
  reading = bracelet.read(key, rows) catch misreading {
    backwards = message_of(key, rows.reversed()) else return :neither_way(misreading)
    return :only_backwards(backwards, misreading)
  }

  other = other_message(key, rows, reading.message)
  :as_typed(Interpretation {
    message: reading.message,
    other_message: other,
    is_spoiled_backwards: is_checked_and_spoiled(key, rows.reversed()),
  })
}

// Reads a loop as it was typed, or failing that in reverse.
pub fn interpret(key: Key, rows: [Colour]) -> Interpretation {
  // A loop that reads as typed is never turned round.
  claim every message: List<Char> {
    if carries(key, rows, message) {
      succeeds and result.message == message and not result.is_turned
    }
  }

  // The rows are exactly the message's bracelet, in the direction that's reported.
  claim if succeeds {
    if result.is_turned {
      carries(key, rows.reversed(), result.message)
    } else {
      carries(key, rows, result.message)
    }
  }

  // Wherever a checked bracelet is cut, it's refused if one row has another colour.
  claim if key.is_checked and is_spoiled(key, rows) { fails } by {
    wrong_row.spoiled_is_no_bracelet(key, rows)
  }

  // No other loop that reads in reverse is refused.
  claim every message: List<Char> {
    if fails and carries(key, rows.reversed(), message) { key.is_checked and is_spoiled(key, rows) }
  }

  // If such a bracelet is typed backwards and isn't refused, that's reported.
  claim if succeeds {
    result.is_spoiled_backwards == (key.is_checked and is_spoiled(key, rows.reversed()))
  } by {
    wrong_row.spoiled_is_no_bracelet(key, rows.reversed())
  }

  // So is a different message in the other direction.
  claim every other: List<Char> {
    if succeeds and not result.is_turned {
      (result.other_message == other)
        == (carries(key, rows.reversed(), other) and other != result.message)
    }
  }

  match readability(key, rows) {
    :as_typed(interpretation) => interpretation
    :only_backwards(message, misreading) => {
      // One wrong row can make another bracelet in reverse, and a checked key still has to catch
      // it.
      if is_checked_and_spoiled(key, rows) {
        fail Refusal { misreading, has_two_explanations: true }
      }

      Interpretation { message, is_turned: true }
    }
    :neither_way(misreading) => fail Refusal { misreading, has_two_explanations: false }
  }
}

pub fn plan_repair(key: Key, rows: [Colour]) -> RepairPlan {
  claim every message: List<Char> { (result.message == message) == carries(key, rows, message) }
  claim every other: List<Char> {
    (result.other_message == other)
      == (carries(key, rows.reversed(), other) and not carries(key, rows, other))
  }

  // A loop that doesn't read is repaired as typed, and backwards too unless it reads that way.
  claim result.directions.has(:as_typed) == (message_of(key, rows) is none)
  claim result.directions.has(:backwards)
    == if message_of(key, rows) is none {
      message_of(key, rows.reversed()) is none
    } else {
      key.is_checked and is_spoiled(key, rows.reversed())
    }

  match readability(key, rows) {
    :as_typed(found) => RepairPlan {
      message: found.message,
      other_message: found.other_message,
      directions: if found.is_spoiled_backwards { [:backwards] } else { [] },
    }
    :only_backwards(message, _) => RepairPlan { other_message: message, directions: [:as_typed] }
    :neither_way(_) => RepairPlan { directions: [:as_typed, :backwards] }
  }
}

// What a loop that says this message says in the other direction, if that's a different one.
pub fn other_message(key: Key, rows: [Colour], message: [Char]) -> List<Char>? {
  claim every other: List<Char> {
    (result == other) == (carries(key, rows.reversed(), other) and other != message)
  }

  backwards = try message_of(key, rows.reversed())
  if backwards == message { none } else { backwards }
}

fn is_checked_and_spoiled(key: Key, rows: [Colour]) -> Bool {
  key.is_checked and wrong_row.has_one_wrong_row(key, rows)
}
