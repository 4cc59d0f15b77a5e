// A search through the centuries to come, for hints and for checking each valley's par.
import ./century { Climate, after_centuries, after_century, century_keeps_likeness, pass_century }
import ./glacier { Boulder, Glacier }
import ./puzzle { Puzzle, stranded_is_final }

part proofs/solver

// A glacier that could come about, and the shortest run of centuries that leads to it.
pub data Future { glacier: Glacier, climates: List<Climate> }

// Gives each different future once, with the nearest ones first.
pub type Explorer { waiting: Deque<Future>, seen: Set<(List<Bool>, List<Boulder>)> }

pub fn Explorer.new(glacier: Glacier) -> Explorer {
  claim result.waiting.items() == [Future { glacier, climates: [] }]
  claim are_seen(result.seen, result.waiting.items())

  var explorer = Explorer { waiting: Deque(), seen: Set() }
  explorer.add(Future { glacier, climates: [] })
  explorer
}

fn Explorer.add(edit self, take future: Future) {
  if @seen.add((future.glacier.ice, future.glacier.boulders)) { @waiting.push_back(future) }
}

pub fn Explorer.next(edit self) -> Future? { @waiting.pop_front() }

// Adds the three futures that lie one century beyond this one.
pub fn Explorer.look_beyond(edit self, future: Future) {
  spec waited = old @waiting.items()
  claim waited.size <= @waiting.size and @waiting.items()[..waited.size] == waited
  claim every added in @waiting.items()[waited.size..] { follows(added, future) }

  // Each of the three has now been seen, and nothing is marked as seen without being queued.
  claim every key in @seen {
    (old @seen).has(key)
      or any added in @waiting.items()[waited.size..] { key_of(added.glacier) == key }
  }

  claim every climate: Climate {
    after_century(future.glacier, climate) is some(later) and @seen.has(key_of(later))
  }

  for tried, climate in Climate.all {
    invariant every i in 0..tried {
      after_century(future.glacier, Climate.all[i]) is some(later) and @seen.has(key_of(later))
    }

    var glacier = future.glacier
    pass_century(edit glacier, climate)

    // This step saves the prover a long search.
    prove after_century(future.glacier, climate) == some(glacier)
    @add(Future { glacier, climates: future.climates + [climate] })
  }
}

// A shortest run of centuries that solves the puzzle from here, or none if there's no way.
// The search always ends, since a valley can only be arranged in so many ways.
pub fn solve(puzzle: Puzzle, glacier: Glacier) -> List<Climate>? {
  require glacier.valley == puzzle.start.valley
    and glacier.boulders.size == puzzle.start.boulders.size
  claim if result is some(climates) { puzzle.is_won_by(glacier, climates) }

  // It never misses a win, and never gives a longer one than there need be.
  claim (result is not none) == puzzle.can_be_won_from(glacier)
  claim every run: List<Climate> {
    if puzzle.is_won_by(glacier, run) { result is some(climates) and climates.size <= run.size }
  }

  var explorer = Explorer(glacier)

  // The proof keeps all the futures that have been found, and counts those that are done with.
  spec var found = explorer.waiting.items()
  spec var done = 0
  while explorer.next() is some(future) {
    invariant 0 <= done <= found.size and explorer.waiting.items() == found[done..]
    invariant are_seen(explorer.seen, found) and are_nearest_first(found, done)

    // Each future is a real one, and no win has been passed over.
    invariant are_from(glacier, found) and are_dealt_with(puzzle, found, done)

    proof wins_lie_ahead(puzzle, glacier, found, done)
    if puzzle.is_solved(future.glacier) { return future.climates }

    spec earlier = found
    spec waited = explorer.waiting.size
    if puzzle.stranded_rock(future.glacier) is none { explorer.look_beyond(future) }
    spec added = explorer.waiting.items()[waited..]
    spec found = earlier + added
    proof search_goes_on(puzzle, glacier, earlier, done, added, explorer.seen)
    spec done += 1
  }

  proof wins_lie_ahead(puzzle, glacier, found, done)
  none
}
