// The proof that the search finds a shortest win whenever there's one.
part of solver

spec fn key_of(glacier: Glacier) -> (List<Bool>, List<Boulder>) { (glacier.ice, glacier.boulders) }

spec fn are_seen(seen: Set<(List<Bool>, List<Boulder>)>, futures: [Future]) -> Bool {
  every key in seen {
    any future in futures { key_of(future.glacier) == key }
  }
}

spec fn follows(later: Future, future: Future) -> Bool {
  later.climates.size == future.climates.size + 1
    and later.climates[..future.climates.size] == future.climates
    and after_century(future.glacier, later.climates[future.climates.size]) == some(later.glacier)
}

// The first future is the start, and each is what its centuries make of that.
spec fn are_from(start: Glacier, found: [Future]) -> Bool {
  found.size > 0 and found[0].climates.is_empty() and every future in found {
    after_centuries(start, future.climates) == some(future.glacier)
  }
}

// The futures are in order, and none is more than a century beyond one that's still waiting.
spec fn are_nearest_first(found: [Future], done: Int) -> Bool {
  every i, future in found {
    every j, other in found {
      (i > j or future.climates.size <= other.climates.size)
        and (j < done or future.climates.size <= other.climates.size + 1)
    }
  }
}

spec fn is_hopeless(puzzle: Puzzle, glacier: Glacier) -> Bool {
  puzzle.fits(glacier)
    and any rock in 0..puzzle.meadows.size { puzzle.is_out_of_reach(glacier, rock) }
}

spec fn is_found_within(found: [Future], glacier: Glacier, centuries: Int) -> Bool {
  any future in found {
    future.glacier.is_like(glacier) and future.climates.size <= centuries
  }
}

// A future is no win, and either it never can be, or all that follows it has been found.
spec fn is_dealt_with(puzzle: Puzzle, found: [Future], future: Future) -> Bool {
  not puzzle.is_won_in(future.glacier)
    and (is_hopeless(puzzle, future.glacier) or every climate: Climate {
      after_century(future.glacier, climate) is some(later)
        and is_found_within(found, later, future.climates.size + 1)
    })
}

spec fn are_dealt_with(puzzle: Puzzle, found: [Future], done: Int) -> Bool {
  every i, future in found { i >= done or is_dealt_with(puzzle, found, future) }
}

// One more future has been dealt with, and `added` is what was new beyond it.
proof fn search_goes_on(
  puzzle: Puzzle,
  start: Glacier,
  found: [Future],
  done: Int,
  added: [Future],
  seen: Set<(List<Bool>, List<Boulder>)>,
) {
  require 0 <= done < found.size
  require are_from(start, found)
    and are_nearest_first(found, done)
    and are_dealt_with(puzzle, found, done)
  require are_seen(seen, found + added) and every later in added { follows(later, found[done]) }
  require not puzzle.is_won_in(found[done].glacier)
  require is_hopeless(puzzle, found[done].glacier) or every climate: Climate {
    after_century(found[done].glacier, climate) is some(later) and seen.has(key_of(later))
  }

  claim are_from(start, found + added)
  claim are_nearest_first(found + added, done + 1)
  claim are_dealt_with(puzzle, found + added, done + 1)
}

// Any run that leaves some hope has either been found, or is no shorter than a future that waits.
proof fn runs_are_covered(
  puzzle: Puzzle,
  start: Glacier,
  found: [Future],
  done: Int,
  run: [Climate],
  end: Glacier,
) {
  require puzzle.fits(start) and 0 <= done <= found.size
  require are_from(start, found) and are_dealt_with(puzzle, found, done)
  require after_centuries(start, run) == some(end) and not is_hopeless(puzzle, end)
  claim any i, future in found {
    future.climates.size <= run.size and (i >= done or future.glacier.is_like(end))
  }

  last = run.last() else return
  before = after_centuries(start, run[..run.size - 1]) else return
  prove every rock in 0..puzzle.meadows.size { not puzzle.is_out_of_reach(before, rock) } by {
    if puzzle.is_out_of_reach(before, rock) { stranded_is_final(puzzle, before, rock, [last]) }
  }

  runs_are_covered(puzzle, start, found, done, run[..run.size - 1], before)
  prove every i, future in found {
    if i < done and future.glacier.is_like(before) {
      is_found_within(found, end, future.climates.size + 1)
    }
  } by {
    prove not is_hopeless(puzzle, future.glacier)
    if after_century(future.glacier, last) is some(later) {
      century_keeps_likeness(future.glacier, before, last, later, end)
    }
  }
}

// No win is sooner than the next future that waits, and with none waiting there's no win at all.
proof fn wins_lie_ahead(puzzle: Puzzle, start: Glacier, found: [Future], done: Int) {
  require puzzle.fits(start) and 0 <= done <= found.size
  require are_from(start, found)
    and are_nearest_first(found, done)
    and are_dealt_with(puzzle, found, done)
  claim every run: List<Climate> {
    if puzzle.is_won_by(start, run) { done < found.size and found[done].climates.size <= run.size }
  } by {
    if after_centuries(start, run) is some(end) {
      runs_are_covered(puzzle, start, found, done, run, end)
    }
  }
}
