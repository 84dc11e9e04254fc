// What can be done to one row of a loop.
import ./code { Colour }

// A row that's added goes before the one that's named.
pub type Edit = change(Colour) | take_out | add(Colour)

// How many rows the loop gains.
pub table Edit.growth(self) -> Int {
  :change(_) => 0
  :take_out  => -1
  :add(_)    => 1
}

pub fn Edit.apply(self, rows: [Colour], row: Size) -> List<Colour> {
  match self {
    :change(colour) => rows[..row] + [colour] + rows[row + 1..]
    :take_out => rows[..row] + rows[row + 1..]
    :add(colour) => rows[..row] + [colour] + rows[row..]
  }
}

// They're in the order that repairs are listed in.
pub fn all_edits(colours: Size) -> List<Edit> {
  var edits = List<Edit>()
  for colour in 0..colours { edits.push(:change(colour)) }
  edits.push(:take_out)
  for colour in 0..colours { edits.push(:add(colour)) }
  edits
}
