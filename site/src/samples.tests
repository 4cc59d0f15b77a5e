// Small valleys for the tests of the rules.
import ./glacier { Boulder, Glacier, Start }
import ./puzzle { Puzzle }
import ./valley { Cell, Valley }

// 0 1 2 3 4 5 lake
pub const straight = Valley {
  cells: List.filled_by(7, cell => Cell {
    outlet: if cell == 6 { :lake } else { :onward(cell + 1) },
  }),
  cirques: [0],
}

//     2 3 4 lake    at 25 m
// 0 1
//     6 7 8 lake    at 10 m
pub const forked = Valley {
  cells: [
    Cell { outlet: :onward(1) },
    Cell { outlet: :fork(2, 6) },
    Cell { outlet: :onward(3), reach: 1, floor: 25 },
    Cell { outlet: :onward(4), reach: 1, floor: 25 },
    Cell { outlet: :onward(5), reach: 1, floor: 25 },
    Cell { outlet: :lake, reach: 1, floor: 25 },
    Cell { outlet: :onward(7), reach: 2, floor: 10 },
    Cell { outlet: :onward(8), reach: 2, floor: 10 },
    Cell { outlet: :onward(9), reach: 2, floor: 10 },
    Cell { outlet: :lake, reach: 2, floor: 10 },
  ],
  cirques: [0],
}

// 0 1
//     4 5 6 7 lake
// 2 3
pub const joined = Valley {
  cells: [
    Cell { outlet: :onward(1) },
    Cell { outlet: :onward(4) },
    Cell { outlet: :onward(3), reach: 1 },
    Cell { outlet: :onward(4), reach: 1 },
    Cell { outlet: :onward(5), reach: 2 },
    Cell { outlet: :onward(6), reach: 2 },
    Cell { outlet: :onward(7), reach: 2 },
    Cell { outlet: :onward(8), reach: 2 },
    Cell { outlet: :lake, reach: 2 },
  ],
  cirques: [0, 2],
}

pub fn riding(cell: Int) -> Boulder { Boulder { cell, is_riding: true } }

pub fn lying(cell: Int) -> Boulder { Boulder { cell, is_riding: false } }

pub fn glacier_in(valley: Valley, icy_cells: [Int], boulders: [Boulder]) -> Glacier {
  ice = List.filled_by(valley.cells.size, cell => icy_cells.has(cell))
  Glacier(Start { valley: Frozen.of(valley), ice, boulders })
}

pub fn icy_cells(glacier: Glacier) -> List<Int> {
  List.filled_by(glacier.ice.size, cell => cell).filter(cell => glacier.ice[cell])
}

pub fn puzzle_of(glacier: Glacier, meadows: [Int]) -> Puzzle {
  Puzzle {
    start: Start { valley: glacier.valley, ice: glacier.ice, boulders: glacier.boulders },
    meadows,
  }
}
