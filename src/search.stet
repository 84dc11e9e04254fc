// The whole search. It starts from Scholtz's picks. If those leave a family out, walkers look for a
// larger code, while in a small puzzle one worker backtracks through every code, to show that
// there's none. They only meet between rounds, so the answer is the same on any number of cores.
import ./audit
import ./backtrack { Budget }
import ./board { Board, Tally }
import ./code { Code, is_code_in, is_upper_bound }
import ./families { Families, WordId, count_is_upper_bound }
import ./grid { Candidate, Grid, most_families_to_exhaust }
import ./scholtz
import ./walker { Walker }

pub type Verdict =
  | every_family  // It's the largest, since it has a word from each family.
  | exhausted     // It's the largest, since the backtracking ended, and the audit agreed.
  | unproved

// The tally is of all the boards together.
pub data Finding { code: Code, verdict: Verdict, choices: Int, tally: ProofOnly<Tally> }

const worker_count = 4

// How many choices each worker makes in a round. Small puzzles end in the short early rounds.
const first_round = 64
const longest_round = 1 << 17

// Each worker has its own part of the budget.
type Worker<w> { method: Method<w>, budget: Budget }
type Method<w> = walk(Walker<w>) | exhaust(Exhaustive<w>)
type Exhaustive<w> { board: Board<w>, best: List<Candidate> = [], is_finished: Bool = false }

pub fn find_code(families: Families, budget: Budget) -> Finding {
  // It makes no more choices than the budget allows, and says how many it made.
  claim result.choices == result.tally.choices and result.choices <= budget

  // No board ever held a larger code than the one that it gives.
  claim result.code.words.size >= result.tally.largest

  // It only gives up when the budget has run out.
  claim if result.verdict is :unproved { result.choices == budget }

  // The code is comma-free and in these colours, and it's only called the largest if it is.
  claim is_code_in(result.code.words, families.colours, families.length)
  claim if result.verdict is not :unproved {
    is_upper_bound(result.code.words.size, families.colours, families.length)
  }

  var left: Budget = budget, best = scholtz.picks(families), is_exhausted = false
  var tally: ProofOnly<Tally> = proof_only(Tally { choices: 0, largest: 0 })
  if families.length % 2 == 1 {
    // No picks clash, so there's nothing to search for.
    best.truncate(budget)
    left -= best.size
    tally = proof_only(Tally { choices: best.size, largest: best.size })
  } else {
    is_exhausted = search_even(families, edit best, edit left, edit tally)
  }

  words = best.sorted().map(word => families.spell(word))
  proof count_is_upper_bound(families)
  Finding {
    code: Code.of(words, families.length) catch _ { panic("the search chose words that clash") },
    verdict: verdict_on(families, best.size, is_exhausted),
    choices: budget - left,
    tally,
  }
}

// The backtracking isn't proved, and one wrongly struck word would make it end too soon. So its
// ending is only a reason to ask the audit.
fn verdict_on(families: Families, size: Size, is_exhausted: Bool) -> Verdict {
  claim (result is not :unproved) == (size == families.count() or is_exhausted)
  claim (result is :every_family) == (size == families.count())
  claim if result is not :unproved { is_upper_bound(size, families.colours, families.length) }

  proof count_is_upper_bound(families)
  if size == families.count() { return :every_family }
  if not is_exhausted { return :unproved }
  if not audit.confirms(families, size) { panic("the backtracking missed a larger code") }
  :exhausted
}

// Turns Scholtz's picks into the best code that it can find. Returns true if the backtracking ran
// to its end.
fn search_even(
  families: Families,
  edit words: List<WordId>,
  edit budget: Budget,
  edit tally: ProofOnly<Tally>,
) -> Bool {
  claim tally.choices + budget == old tally.choices + old budget
  claim tally.largest <= max(old tally.largest, words.size)
  claim result or budget == 0 or words.size >= families.count()

  // Each width has its own copy of the board's code, so there are only a few.
  match families.powers[families.length / 2] {
    0..=64 => search_grid(Grid<1>.new(families), edit words, edit budget, edit tally)
    65..=128 => search_grid(Grid<2>.new(families), edit words, edit budget, edit tally)
    129..=512 => search_grid(Grid<8>.new(families), edit words, edit budget, edit tally)
    else => search_grid(Grid<32>.new(families), edit words, edit budget, edit tally)
  }
}

fn search_grid<w>(
  grid: Grid<w>,
  edit words: List<WordId>,
  edit budget: Budget,
  edit tally: ProofOnly<Tally>,
) -> Bool {
  claim tally.choices + budget == old tally.choices + old budget
  claim tally.largest <= max(old tally.largest, words.size)
  claim result or budget == 0 or words.size >= grid.family_count

  var best = first_code(grid, words.map(word => grid.candidate_of(word)), edit budget, edit tally)
  is_exhausted = best.size < grid.family_count
    and budget > 0
    and improve(grid, edit best, edit budget, edit tally)
  words = best.map(word => grid.id_of(word))
  is_exhausted
}

fn first_code<w>(
  grid: Grid<w>,
  picks: [Candidate],
  edit budget: Budget,
  edit tally: ProofOnly<Tally>,
) -> List<Candidate> {
  var board = Board.new(grid)
  backtrack.choose_greedily(edit board, grid, picks, edit budget)
  tally = proof_only(tally.plus(board.tally))
  board.chosen
}

// Returns true if the backtracking ran to its end, and found no code larger than `best`.
fn improve<w>(
  grid: Grid<w>,
  edit best: List<Candidate>,
  edit budget: Budget,
  edit tally: ProofOnly<Tally>,
) -> Bool {
  claim tally.choices + budget == old tally.choices + old budget
  claim tally.largest <= max(old tally.largest, best.size)
  claim best.size >= old best.size
  claim result or budget == 0 or best.size >= grid.family_count

  var workers = List.filled_by(worker_count, index => Worker {
    method: method_for(index, grid, best),
    budget: budget / worker_count + Int(index < budget % worker_count),
  })

  var round = first_round, is_exhausted = false
  while not is_exhausted and budget > 0 and best.size < grid.family_count {
    invariant workers.size == worker_count
    invariant workers.sum(worker => worker.budget) == budget
    invariant workers.sum(worker => worker.tally().choices) + budget == old budget
    invariant best.size >= old best.size
    invariant every worker in workers { worker.tally().largest <= best.size }

    run_round(edit workers, grid, round, best.size)
    budget = workers.sum(worker => worker.budget)
    for worker in workers {
      if worker.best().size > best.size { best = worker.best() }
    }

    is_exhausted = workers.any(worker => worker.method is :exhaust(search) and search.is_finished)
    round = min(2 * round, longest_round)
  }

  tally = proof_only(tally.plus(tally_of(workers)))
  is_exhausted
}

spec fn tally_of<w>(workers: [Worker<w>]) -> Tally {
  claim result.choices == workers.sum(worker => worker.tally().choices)
  claim result.largest == 0 or any worker in workers { worker.tally().largest == result.largest }

  last = workers.last() else return Tally { choices: 0, largest: 0 }
  tally_of(workers[..workers.size - 1]).plus(last.tally())
}

fn run_round<w>(edit workers: [Worker<w>], grid: Grid<w>, round: Budget, to_beat: Int) {
  claim every at, worker in workers { worker.allowance() == (old workers)[at].allowance() }
  claim every at, worker in workers {
    worker.tally().largest
      <= max((old workers)[at].tally().largest, max(to_beat, worker.best().size))
  }

  workers.parallel_each((_, edit worker) => worker.work(grid, round, to_beat))
}

fn method_for<w>(worker: Int, grid: Grid<w>, start: [Candidate]) -> Method<w> {
  // The exhaustive worker's choices are much slower than a walker's.
  if worker == worker_count - 1 and grid.family_count <= most_families_to_exhaust {
    :exhaust(Exhaustive { board: Board.new(grid) })
  } else {
    :walk(Walker.new(grid, start, seed: worker))
  }
}

spec fn Worker.tally(self) -> Tally {
  match @method {
    :walk(walker) => walker.tally()
    :exhaust(search) => search.board.tally
  }
}

// The part of the budget that the worker was given.
spec fn Worker.allowance(self) -> Int { @tally().choices + @budget }

fn Worker.work(edit self, grid: Grid<w>, round: Budget, to_beat: Int) {
  claim @allowance() == (old self).allowance()
  claim @tally().largest <= max((old self).tally().largest, max(to_beat, @best().size))

  var share: Budget = min(round, @budget)
  match edit @method {
    // A walker finishes its step, even if that runs past the end of the round.
    :walk(walker) => {
      stop_at = @budget - share
      while @budget > stop_at { walker.step(grid, edit @budget) }
    }
    :exhaust(search) => {
      @budget -= share
      search.resume(grid, to_beat, edit share)
      @budget += share
    }
  }
}

fn Worker.best(self) -> [Candidate] {
  match @method {
    :walk(walker) => walker.best
    :exhaust(search) => search.best
  }
}

fn Exhaustive.resume(edit self, grid: Grid<w>, to_beat: Int, edit budget: Budget) {
  claim @board.tally.choices + budget == old @board.tally.choices + old budget
  claim @board.tally.largest <= max(old @board.tally.largest, max(to_beat, @best.size))

  loop {
    match backtrack.advance(edit @board, grid, max(to_beat, @best.size), edit budget) {
      :better => @best = @board.chosen
      :paused => return
      :exhausted => {
        @is_finished = true
        return
      }
    }
  }
}
