// The aim of the game, which is to leave each lettered rock in its meadow.
import ./century { Climate, after_centuries, after_century }
import ./glacier { Glacier, Start }
import ./valley { flow_carries_on }

// The first boulders are the lettered rocks, one for each meadow. The rest are plain rubble.
pub data Puzzle { start: Start, meadows: List<Int> }
  where 1 <= meadows.size <= start.boulders.size and meadows.all(cell => start.valley.has(cell))

// How a lettered rock stands. Nothing but Undo or an edit can mend the last three.
pub table Standing | label: Str                   | is_stranded: Bool {
  delivered        | "In its meadow"              | false
  riding           | "Riding the ice"             | false
  lying            | "Lying in the valley"        | false
  buried           | "Under the ice"              | false
  astray           | "Beyond reach of its meadow" | true
  ridged           | "Stuck in a ridge"           | true
  sunk             | "In a lake"                  | true
}

// Whether a rock is somewhere other than its meadow, and is either stuck there or past it.
pub spec fn Puzzle.is_out_of_reach(self, glacier: Glacier, rock: Int) -> Bool {
  require 0 <= rock < @meadows.size <= glacier.boulders.size

  (cell, meadow) = (glacier.boulders[rock].cell, @meadows[rock])
  cell != meadow and (glacier.is_piled(rock) or not glacier.valley.flows_to(cell, meadow))
}

pub fn Puzzle.standing(self, glacier: Glacier, rock: Int) -> Standing {
  require 0 <= rock < @meadows.size <= glacier.boulders.size
  spec place = glacier.boulders[rock]
  spec goal = @meadows[rock]
  claim result.is_stranded == @is_out_of_reach(glacier, rock)

  // What the page says of a rock is so.
  claim match result {
    :delivered => place.cell == goal and not glacier.ice[goal]
    :buried => place.cell == goal and not place.is_riding and glacier.ice[goal]
    :riding => place.is_riding
    :lying => place.cell != goal and not place.is_riding
    :astray => not glacier.valley.is_lake(place.cell) and not glacier.is_piled(rock)
    :ridged => glacier.is_piled(rock)
    :sunk => glacier.valley.is_lake(place.cell)
  }

  boulder = glacier.boulders[rock]
  meadow = @meadows[rock]
  if boulder.cell == meadow and not boulder.is_riding {
    return if glacier.ice[meadow] { :buried } else { :delivered }
  }

  if glacier.valley.is_lake(boulder.cell) { return :sunk }
  if glacier.is_in_ridge(boulder) { return :ridged }
  if not glacier.valley.leads_to(boulder.cell, meadow) { return :astray }
  if boulder.is_riding { :riding } else { :lying }
}

pub spec fn Puzzle.fits(self, glacier: Glacier) -> Bool {
  glacier.valley == @start.valley and glacier.boulders.size == @start.boulders.size
}

// What the claims mean by a win.
pub spec fn Puzzle.is_won_in(self, glacier: Glacier) -> Bool {
  @fits(glacier) and every rock, meadow in @meadows {
    glacier.boulders[rock].cell == meadow and not glacier.ice[meadow]
  }
}

pub spec fn Puzzle.is_won_by(self, glacier: Glacier, climates: [Climate]) -> Bool {
  after_centuries(glacier, climates) is some(later) and @is_won_in(later)
}

pub spec fn Puzzle.can_be_won_from(self, glacier: Glacier) -> Bool {
  any run: List<Climate> { @is_won_by(glacier, run) }
}

pub fn Puzzle.is_solved(self, glacier: Glacier) -> Bool {
  require glacier.valley == @start.valley and glacier.boulders.size == @start.boulders.size
  claim result == @is_won_in(glacier)

  every rock in 0..@meadows.size { @standing(glacier, rock) == :delivered }
}

// The first rock that can never reach its meadow, if there's one that plainly can't.
pub fn Puzzle.stranded_rock(self, glacier: Glacier) -> Int? {
  require @meadows.size <= glacier.boulders.size
  claim if result is some(rock) {
    0 <= rock < @meadows.size and @is_out_of_reach(glacier, rock)
  }

  claim every rock in 0..(result else @meadows.size) { not @is_out_of_reach(glacier, rock) }

  for rock in 0..@meadows.size {
    if @standing(glacier, rock).is_stranded { return rock }
  }

  none
}

// The harm would be to tell a player to give up on a game that could still be won. A rock that's
// called stranded is still stranded, and not in its meadow, after any run of centuries.
pub proof fn stranded_is_final(puzzle: Puzzle, glacier: Glacier, rock: Int, climates: [Climate]) {
  require 0 <= rock < puzzle.meadows.size <= glacier.boulders.size
  require puzzle.is_out_of_reach(glacier, rock)
  claim if after_centuries(glacier, climates) is some(later) {
    later.boulders[rock].cell != puzzle.meadows[rock] and puzzle.is_out_of_reach(later, rock)
  }

  if climates.is_empty() { return }
  earlier_climates = climates[..climates.size - 1]
  stranded_is_final(puzzle, glacier, rock, earlier_climates)
  if after_centuries(glacier, earlier_climates) is some(earlier)
      and after_centuries(glacier, climates) is some(later)
      and glacier.valley.flows_to(later.boulders[rock].cell, puzzle.meadows[rock]) {
    flow_carries_on(
      glacier.valley,
      earlier.boulders[rock].cell,
      later.boulders[rock].cell,
      puzzle.meadows[rock],
    )
  }
}
