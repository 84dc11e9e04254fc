import random
import sim
import ./families { Families, WordId }
import ./samples { family_with, word_count }
import ./plain { passes_slow_check }
import ./reference/board as reference
import ./scholtz

table Shape | colours: Int | length: Int {
  pairs     | 4            | 2
  fours     | 3            | 4
  sixes     | 2            | 6
}

// The number picks one of the live words.
type Step = choose(u8) | strike(u8) | undo
type Steps = List<Step> where it.size <= 12

// The words that the slow check would let join the code, other than those struck out by hand.
fn joinable(families: Families, chosen: [WordId], refused: [List<WordId>]) -> List<WordId> {
  code = chosen.map(word => families.spell(word))
  List
    .filled_by(word_count(families), word => WordId(word))
    .filter(
      word => not refused.any(words => words.has(word))
        and passes_slow_check(code + [families.spell(word)])
    )
}

fn Board.live_words(self, grid: Grid<w>, families: Families) -> List<WordId> {
  families.candidates().filter(word => @is_live(grid.candidate_of(word)))
}

test "the live words are exactly those that could join the code" (shape: Shape, steps: Steps) {
  families = Families.new(shape.colours, shape.length)
  grid = Grid<1>.new(families)
  var board = Board.new(grid), chosen = List<WordId>()
  var refused: List<List<WordId>> = [[]]  // There is a list for each choice, and one before them.
  var live = joinable(families, chosen, refused)
  for step in steps {
    match step {
      :choose(pick) => if not live.is_empty() {
        board.choose(grid, grid.candidate_of(live[Int(pick) % live.size]))
        chosen.push(live[Int(pick) % live.size])
        refused.push([])
      }
      :strike(pick) => if not live.is_empty() {
        board.choose(grid, grid.candidate_of(live[Int(pick) % live.size]))
        board.reject(grid)
        refused[chosen.size].push(live[Int(pick) % live.size])
      }
      :undo => if chosen.pop() is some(word) {
        board.reject(grid)
        refused.truncate(chosen.size + 1)
        refused[chosen.size].push(word)
      }
    }

    live = joinable(families, chosen, refused)
    expect board.chosen.map(word => grid.id_of(word)) == chosen
    expect board.live_words(grid, families).sorted() == live
    open = Set.of(live.map(word => family_with(families, word)))
    expect board.order[..board.open_count].sorted() == open.keys().sorted()
    expect board.ceiling() == chosen.size + open.size
    for family in open {
      expect board.rotations[family].count_ones()
        == live.count(word => family_with(families, word) == family)
    }
  }
}

// Makes random choices and takes some back. Now and then it makes them final, or starts again.
// It first chooses up to `head_start` of Scholtz's picks, since a few hundred random words leave a
// large board too empty for them to meet.
fn follow_reference<w>(grid: Grid<w>, families: Families, seed: Int, head_start: Size = 0) {
  puzzle = reference.Puzzle.new(families)
  var rng = random.new(seed), board = Board.new(grid), model = reference.Board.new(puzzle)
  if head_start > 0 {
    for word in rng.sample(scholtz.picks(families), head_start) {
      expect board.is_live(grid.candidate_of(word)) == model.is_live(word)
      if not model.is_live(word) { continue }
      board.choose(grid, grid.candidate_of(word))
      model.choose(puzzle, word)
    }
  }

  undo_chance = rng.float() / 2.0
  for _ in 0..300 {
    if rng.below(100) == 0 {
      board.clear(grid)
      while not model.chosen.is_empty() { _ = model.undo(puzzle) }
    } else if rng.below(100) == 0 {
      board.settle()
      board.tidy(grid)
    } else if board.can_undo() and (board.open_count == 0 or rng.chance(undo_chance)) {
      // The reference can't start again after a strike that comes before any choice.
      if board.chosen.size == 1 { continue }
      board.reject(grid)
      tried = model.undo(puzzle)
      model.strike(puzzle, tried)
    } else {
      family = rng.choice(model.open_families()) else continue
      word = rng.choice(families.words_in(family).filter(word => model.is_live(word)))
        else panic("an open family has a live word")
      board.choose(grid, grid.candidate_of(word))
      model.choose(puzzle, word)
    }

    expect board.order[..board.open_count] == model.open_families()
  }

  expect board.live_words(grid, families)
    == families.candidates().filter(word => model.is_live(word))
}

test "its families close in the same order as the reference's" (seed: u32) {
  (colours, length) = sim.one_of([(9, 2), (4, 4), (6, 4), (3, 6), (2, 8), (2, 10), (2, 12)])
  families = Families.new(colours, length)
  follow_reference(Grid<1>.new(families), families, seed)
}

test "so they do when a line takes several u64s" (seed: u32) {
  set_time_limit(120s)
  (colours, length) = sim.one_of([(70, 2), (9, 4), (5, 6), (3, 8), (2, 14)])
  families = Families.new(colours, length)
  match Sim.below(3) {
    0 => follow_reference(Grid<2>.new(families), families, seed)
    1 => follow_reference(Grid<8>.new(families), families, seed)
    else => follow_reference(Grid<32>.new(families), families, seed)
  }
}

test "so they do at each size that needs wider lines, with a fixed seed" {
  (colours, length) = each((70, 2), (9, 4), (3, 8), (2, 14))
  families = Families.new(colours, length)
  follow_reference(Grid<2>.new(families), families, 1)
  follow_reference(Grid<8>.new(families), families, 2)
}

// These have the smallest and the largest size of each width. The largest uses every u64 of a line.
test "so they do at the real sizes of lines of two u64s" {
  (colours, length) = each((65, 2), (128, 2), (11, 4))
  families = Families.new(colours, length)
  follow_reference(Grid<2>.new(families), families, 1, each(0, 300))
}

test "so they do at the real sizes of lines of 8 u64s" {
  set_time_limit(120s)
  (colours, length) = each((129, 2), (512, 2), (12, 4), (8, 6), (2, 18))
  families = Families.new(colours, length)
  follow_reference(Grid<8>.new(families), families, 1, each(0, 2000))
}

test "so they do at the real sizes of lines of 32 u64s" {
  set_time_limit(120s)
  (colours, length) = each((513, 2), (23, 4), (9, 6), (2, 20), (2048, 2), (45, 4), (2, 22))
  families = Families.new(colours, length)
  follow_reference(Grid<32>.new(families), families, 1, 2000)
}
