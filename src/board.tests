import ./plain { passes_slow_check }

table Shape | colours: Int | length: Int {
  single    | 3            | 1
  pairs     | 4            | 2
  triples   | 3            | 3
  fours     | 3            | 4
  fives     | 2            | 5
  sixes     | 2            | 6
}

// The number picks one of the live words.
type Step = choose(u8) | strike(u8) | undo
type Steps = List<Step> where it.size <= 12

// The words that the slow check would let join the code, other than those struck out by hand.
fn joinable(families: Families, chosen: [WordId], refused: [List<WordId>]) -> List<WordId> {
  code = chosen.map(word => families.spell(word))
  List
    .filled_by(families.word_count(), word => WordId(word))
    .filter(
      word => not refused.any(words => words.has(word))
        and passes_slow_check(code + [families.spell(word)])
    )
}

test "the live words are exactly those that could join the code" (shape: Shape, steps: Steps) {
  puzzle = Puzzle.new(Families.new(shape.colours, shape.length))
  families = puzzle.families
  var board = Board.new(puzzle), chosen = List<WordId>()
  var refused: List<List<WordId>> = [[]]  // There is a list for each choice, and one before them.
  var live = joinable(families, chosen, refused)
  for step in steps {
    match step {
      :choose(pick) => if not live.is_empty() {
        board.choose(puzzle, live[Int(pick) % live.size])
        chosen.push(live[Int(pick) % live.size])
        refused.push([])
      }
      :strike(pick) => if not live.is_empty() {
        board.strike(puzzle, live[Int(pick) % live.size])
        refused[chosen.size].push(live[Int(pick) % live.size])
      }
      :undo => if chosen.pop() is some(word) {
        expect board.undo(puzzle) == word
        refused.truncate(chosen.size + 1)
      }
    }

    live = joinable(families, chosen, refused)
    expect board.chosen == chosen
    expect families.candidates().filter(word => board.is_live(word)).sorted() == live
    open = Set.of(live.map(word => families.family_of(word)))
    expect board.open_families().sorted() == open.keys().sorted()
    expect board.ceiling() == chosen.size + open.size
    for family in open {
      expect board.live_count(family) == live.count(word => families.family_of(word) == family)
    }
  }
}
