// Finds the ways to make a bracelet from a loop by editing one row.
import ./bracelet
import ./code { Colour }
import ./edits { Edit, all_edits }
import ./key { Key }
import ./sieve { Sieve }

pub data Repair { row: Size, action: Edit }

// The first repair that gives each message, in order of row and then of edit.
pub fn find(key: Key, rows: [Colour]) -> Map<List<Char>, Repair> {
  actions = all_edits(key.palette.names.size)
    .filter(action => is_whole_words(key, rows.size + action.growth()))
  filter = Sieve.new(key, rows)
  var found = Map<List<Char>, Repair>()

  // A row can be added even to a loop that has none.
  for row in 0..max(rows.size, 1) {
    for action in actions {
      if not filter.lets_through(action, row) { continue }
      message = bracelet.message_of(key, action.apply(rows, row)) else continue
      if not found.has(message) { found[message] = Repair { row, action } }
    }
  }

  found
}

fn is_whole_words(key: Key, size: Int) -> Bool {
  size % key.code.length == 0 and size >= (1 + key.check_count()) * key.code.length
}
