// Scholtz's construction (1969) picks a word from each family. At an odd length none of them clash,
// which no search could better. At an even length most of them fit, which gives it a good start.
import ./families { Families, FamilyId, WordId }

// Neighbouring rows of a word that's been closed into a ring.
data Run { rows: Size, colours: u32 }

pub fn picks(families: Families) -> List<WordId> {
  List.filled_by(families.count(), family => pick(families, families.words_in(FamilyId(family))[0]))
}

// Starts with a run for each row, and keeps joining the first in rank to the run after it. When one
// run is left, the ring is cut where that begins.
fn pick(families: Families, word: WordId) -> WordId {
  var ring = families.spell(word).map(colour => Run { rows: 1, colours: u32(colour) })
  while ring.size > 1 {
    at = next_to_join(ring)
    next = (at + 1) % ring.size
    ring[at] = Run {
      rows: ring[at].rows + ring[next].rows,
      colours: ring[at].colours * families.powers[ring[next].rows] + ring[next].colours,
    }

    ring.remove(next)
  }

  ring[0].colours
}

// Of several equal runs in a row, the last is joined first.
fn next_to_join(ring: [Run]) -> Int {
  lowest = ring.min_by(run => run.rank()) else panic("a ring has runs")
  for at, run in ring {
    if run == lowest and ring[(at + 1) % ring.size] != lowest { return at }
  }

  panic("a word in a family doesn't repeat itself")
}

// Odd runs come before even ones, and then short before long.
fn Run.rank(self) -> (Bool, Int, u32) { (@rows % 2 == 0, @rows, @colours) }
