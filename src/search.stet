// The whole search. It starts from Scholtz's picks. If those leave a family out, walkers look for a
// larger code, while in a small puzzle one worker backtracks through every code, to show that
// there's none. They only meet between rounds, so the answer is the same on any number of cores.
import ./backtrack { Budget }
import ./board { Board, Puzzle }
import ./code { Code }
import ./families { Families, WordId }
import ./scholtz
import ./walker { Walker }

pub type Verdict =
  | every_family  // It's the largest, since it has a word from each family.
  | exhausted     // It's the largest, since the backtracking ended without a larger one.
  | unproved

pub data Finding { code: Code, verdict: Verdict, choices: Int }

const worker_count = 4

// Past this, trying every code could never finish, and its choices are much slower than a walker's.
const most_families_to_exhaust = 1000

// How many choices each worker makes in a round. Small puzzles end in the short early rounds.
const first_round = 64
const longest_round = 1 << 17

// Each worker has its own part of the budget.
type Worker { method: Method, budget: Budget }
type Method = walk(Walker) | exhaust(Exhaustive)
type Exhaustive { board: Board, best: List<WordId> = [], is_finished: Bool = false }

pub fn find_code(families: Families, budget: Budget) -> Finding {
  var left: Budget = budget, best = scholtz.picks(families), is_exhausted = false
  if families.length % 2 == 1 {
    // No picks clash, so there's nothing to search for.
    best.truncate(budget)
    left -= best.size
  } else {
    puzzle = Puzzle.new(families)
    best = first_code(puzzle, best, edit left)
    if best.size < families.count() and left > 0 {
      is_exhausted = improve(puzzle, edit best, edit left)
    }
  }

  words = best.sorted().map(word => families.spell(word))
  Finding {
    code: Code.of(words, families.length) catch _ { panic("the search chose words that clash") },
    verdict: if best.size == families.count() {
      :every_family
    } else if is_exhausted {
      :exhausted
    } else {
      :unproved
    },
    choices: budget - left,
  }
}

fn first_code(puzzle: Puzzle, picks: [WordId], edit budget: Budget) -> List<WordId> {
  var board = Board.new(puzzle)
  backtrack.choose_greedily(edit board, puzzle, picks, edit budget)
  board.chosen
}

// Returns true if the backtracking has shown that no code is larger than `best`.
fn improve(puzzle: Puzzle, edit best: List<WordId>, edit budget: Budget) -> Bool {
  var workers = List.filled_by(worker_count, index => Worker {
    method: method_for(index, puzzle, best),
    budget: budget / worker_count + Int(index < budget % worker_count),
  })

  var round = first_round
  while budget > 0 and best.size < puzzle.families.count() {
    to_beat = best.size
    workers.parallel_each((_, edit worker) => worker.work(puzzle, round, to_beat))
    budget = workers.sum(worker => worker.budget)
    for worker in workers {
      if worker.best().size > best.size { best = worker.best() }
    }

    if workers.any(worker => worker.method is :exhaust(search) and search.is_finished) {
      return true
    }

    round = min(2 * round, longest_round)
  }

  false
}

fn method_for(worker: Int, puzzle: Puzzle, start: [WordId]) -> Method {
  if worker == worker_count - 1 and puzzle.families.count() <= most_families_to_exhaust {
    :exhaust(Exhaustive { board: Board.new(puzzle) })
  } else {
    :walk(Walker.new(puzzle, start, seed: worker))
  }
}

fn Worker.work(edit self, puzzle: Puzzle, round: Budget, to_beat: Int) {
  var share: Budget = min(round, @budget)
  match edit @method {
    // A walker finishes its step, even if that runs past the end of the round.
    :walk(walker) => {
      stop_at = @budget - share
      while @budget > stop_at { walker.step(puzzle, edit @budget) }
    }
    :exhaust(search) => {
      @budget -= share
      search.resume(puzzle, to_beat, edit share)
      @budget += share
    }
  }
}

fn Worker.best(self) -> [WordId] {
  match @method {
    :walk(walker) => walker.best
    :exhaust(search) => search.best
  }
}

fn Exhaustive.resume(edit self, puzzle: Puzzle, to_beat: Int, edit budget: Budget) {
  loop {
    match backtrack.advance(edit @board, puzzle, 0, max(to_beat, @best.size), edit budget) {
      :better => @best = @board.chosen
      :paused => return
      :exhausted => {
        @is_finished = true
        return
      }
    }
  }
}
