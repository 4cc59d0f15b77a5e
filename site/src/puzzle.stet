// The aim of the game, which is to leave each marked rock in its meadow.
import ./glacier { Glacier, Start }

// The first boulders are the marked rocks, one for each meadow. The rest are plain rubble.
pub data Puzzle { start: Start, meadows: List<Int> }
  where 1 <= meadows.size <= start.boulders.size and meadows.all(cell => start.valley.has(cell))

// How a marked rock stands. Nothing but Undo can mend the last three.
pub table Standing | label: Str                   | is_stranded: Bool {
  delivered        | "In its meadow"              | false
  riding           | "Riding the ice"             | false
  lying            | "Lying in the valley"        | false
  buried           | "Under the ice"              | false
  astray           | "Beyond reach of its meadow" | true
  ridged           | "Stuck in a ridge"           | true
  sunk             | "In a lake"                  | true
}

pub fn Puzzle.standing(self, glacier: Glacier, rock: Int) -> Standing {
  boulder = glacier.boulders[rock]
  meadow = @meadows[rock]
  if boulder.cell == meadow and not boulder.is_riding {
    return if glacier.ice[meadow] { :buried } else { :delivered }
  }

  if glacier.valley.is_lake(boulder.cell) { return :sunk }
  if glacier.is_in_ridge(boulder) { return :ridged }
  if not glacier.valley.leads_to(boulder.cell, meadow) { return :astray }
  if boulder.is_riding { :riding } else { :lying }
}

pub fn Puzzle.is_solved(self, glacier: Glacier) -> Bool {
  require glacier.valley == @start.valley and glacier.boulders.size == @start.boulders.size
  claim result == every rock, meadow in @meadows {
    glacier.boulders[rock].cell == meadow and not glacier.ice[meadow]
  }

  every rock in 0..@meadows.size { @standing(glacier, rock) == :delivered }
}

// The first rock that can never reach its meadow, if there's one that plainly can't.
pub fn Puzzle.stranded_rock(self, glacier: Glacier) -> Int? {
  for rock in 0..@meadows.size {
    if @standing(glacier, rock).is_stranded { return rock }
  }

  none
}
