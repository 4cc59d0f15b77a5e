// A level is a puzzle as the player meets it, with a name, a map and particular rocks.
import ./glacier { Boulder, Glacier, Start }
import ./landform { Landform }
import ./puzzle { Puzzle }
import ./rocks { Rock }

// A lettered rock, the cell where it starts, and the cell where it has to be left.
pub data Errand { rock: Rock, cell: Int, meadow: Int }

pub data Level {
  // Progress is saved under the id, and the mountains are grown from it.
  key id: Int,
  title: Text,
  lesson: Text,
  landform: Landform,
  is_mirrored: Bool = false,
  // The units of ice that each cirque has made when the level begins.
  ice: List<Int>,
  errands: List<Errand>,
  rubble: List<Int> = [],
  // The fewest centuries in which it can be solved.
  par: Int,
}

pub fn Level.puzzle(self) -> Puzzle {
  // Each rock is paired with its own meadow, and the rubble comes after them.
  claim result.meadows.size == @errands.size
  claim result.start.boulders.size == @errands.size + @rubble.size
  claim every rock, errand in @errands {
    result.start.boulders[rock].cell == errand.cell and result.meadows[rock] == errand.meadow
  }

  start = start_in(@landform, @ice, @errands.map(errand => errand.cell) + @rubble)
  Puzzle { start, meadows: @meadows() }
}

pub fn Level.meadows(self) -> List<Int> { @errands.map(errand => errand.meadow) }

// Grows the first ice in an empty valley, and then drops a boulder on each of the given cells.
pub fn start_in(landform: Landform, ice: [Int], boulder_cells: [Int]) -> Start {
  valley = Frozen.of(landform.valley())
  var glacier = Glacier(Start { valley, ice: List.filled(valley.cells.size, false), boulders: [] })
  for number, cirque in valley.cirques {
    for _ in 0..ice[number] { glacier.add_snow(cirque) }
  }

  boulders = boulder_cells.map(cell => Boulder { cell, is_riding: glacier.ice[cell] })
  Start { valley, ice: glacier.ice, boulders }
}

pub fn Level.stars_for(self, centuries: Int) -> Int {
  if centuries <= @par { 3 } else if centuries <= @par + 2 { 2 } else { 1 }
}
