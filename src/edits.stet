// What can be done to one row of a loop.
import ./code { Colour }

// A row that's added goes before the one that's named.
pub type Edit = change(Colour) | take_out | add(Colour)

// How many rows the loop gains.
pub table Edit.growth(self) -> Int {
  :change(_) => 0
  :take_out  => -1
  :add(_)    => 1
}

pub spec fn Edit.can_be_at(self, row: Int, size: Int) -> Bool {
  0 <= row <= size and (row < size or self is :add(_))
}

pub spec fn Edit.uses_only(self, colours: Int) -> Bool {
  match self {
    :change(colour) | :add(colour) => colour < colours
    :take_out => true
  }
}

pub spec fn Edit.applied(self, rows: [Colour], row: Int) -> [Colour] {
  if not @can_be_at(row, rows.size) { return rows }
  match self {
    :change(colour) => rows[..row] + [colour] + rows[row + 1..]
    :take_out => rows[..row] + rows[row + 1..]
    :add(colour) => rows[..row] + [colour] + rows[row..]
  }
}

pub fn Edit.apply(self, rows: [Colour], row: Size) -> List<Colour> {
  proved require @can_be_at(row, rows.size)
  claim result == @applied(rows, row)

  match self {
    :change(colour) => rows[..row] + [colour] + rows[row + 1..]
    :take_out => rows[..row] + rows[row + 1..]
    :add(colour) => rows[..row] + [colour] + rows[row..]
  }
}

// Where to make this edit if the same rows are listed in reverse.
pub fn Edit.mirrored_row(self, row: Size, size: Size) -> Size {
  proved require @can_be_at(row, size)

  if self is :add(_) { size - row } else { size - 1 - row }
}

// They're in the order that repairs are listed in.
pub fn all_edits(colours: Size) -> List<Edit> {
  claim every action: Edit { result.has(action) == action.uses_only(colours) }

  changes = List.filled_by(colours, colour => Edit.change(colour))
  additions = List.filled_by(colours, colour => Edit.add(colour))
  changes + [Edit.take_out] + additions
}
