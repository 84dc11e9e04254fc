// Which loops are a bracelet with one wrong row.
part of direction

proof fn spoiled_has_wrong_row(key: Key, rows: [Colour]) {
  claim is_spoiled(key, rows) == any row in 0..rows.size { repairs.is_wrong_row(key, rows, row) }

  prove every woven: List<Colour> {
    every message: List<Char> {
      every row: Int {
        if carries(key, woven, message) and differ_only_at(woven, rows, row) {
          repairs.is_wrong_row(key, rows, row)
        }
      }
    }
  }
}

pub proof fn bracelet_is_not_spoiled(key: Key, rows: [Colour], said: List<Char>) {
  require carries(key, rows, said)
  claim not (key.is_checked and is_spoiled(key, rows))

  prove every woven: List<Colour> {
    every message: List<Char> {
      every row: Int {
        not (key.is_checked and carries(key, woven, message) and differ_only_at(woven, rows, row))
      }
    }
  } by {
    if key.is_checked and carries(key, woven, message) and differ_only_at(woven, rows, row) {
      bracelet.wrong_row_is_refused(key, woven, message, rows, row)
    }
  }
}
