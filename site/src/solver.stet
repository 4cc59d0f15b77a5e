// A search through the centuries to come, for hints and for checking each valley's par.
import ./century { Climate, pass_century }
import ./glacier { Boulder, Glacier }
import ./puzzle { Puzzle }

// A glacier that could come about, and the shortest run of centuries that leads to it.
pub data Future { glacier: Glacier, climates: List<Climate> }

// Gives each different future once, with the nearest ones first.
pub type Explorer { waiting: Deque<Future>, seen: Set<(List<Bool>, List<Boulder>)> }

pub fn Explorer.new(glacier: Glacier) -> Explorer {
  var explorer = Explorer { waiting: Deque(), seen: Set() }
  explorer.add(Future { glacier, climates: [] })
  explorer
}

fn Explorer.add(edit self, take future: Future) {
  if @seen.add((future.glacier.ice, future.glacier.boulders)) { @waiting.push_back(future) }
}

pub fn Explorer.next(edit self) -> Future? { @waiting.pop_front() }

// Adds the three futures that lie one century beyond this one.
pub fn Explorer.look_beyond(edit self, future: Future) {
  for climate in Climate.all {
    var glacier = future.glacier
    pass_century(edit glacier, climate)
    @add(Future { glacier, climates: future.climates + [climate] })
  }
}

// A shortest run of centuries that solves the puzzle from here, or none if there's no way.
// The search always ends, since a valley can only be arranged in so many ways.
pub fn solve(puzzle: Puzzle, glacier: Glacier) -> List<Climate>? {
  var explorer = Explorer(glacier)
  while explorer.next() is some(future) {
    if puzzle.is_solved(future.glacier) { return future.climates }
    if puzzle.stranded_rock(future.glacier) is none { explorer.look_beyond(future) }
  }

  none
}
