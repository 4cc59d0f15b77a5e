// Small valleys for the tests of the rules.
import random { Rng }
import ./glacier { Boulder, Glacier, Start }
import ./landform { Landform, Reach, has_uneven_forks, has_whole_arms }
import ./puzzle { Puzzle }
import ./valley { Cell, Valley }

// 0 1 2 3 4 5 lake
pub const straight = Valley {
  cells: List.filled_by(7, cell => Cell {
    outlet: if cell == 6 { :lake } else { :onward(cell + 1) },
  }),
  cirques: [0],
}

//     2 3 4 lake    at 25 m
// 0 1
//     6 7 8 lake    at 10 m
pub const forked = Valley {
  cells: [
    Cell { outlet: :onward(1) },
    Cell { outlet: :fork(2, 6) },
    Cell { outlet: :onward(3), reach: 1, floor: 25 },
    Cell { outlet: :onward(4), reach: 1, floor: 25 },
    Cell { outlet: :onward(5), reach: 1, floor: 25 },
    Cell { outlet: :lake, reach: 1, floor: 25 },
    Cell { outlet: :onward(7), reach: 2, floor: 10 },
    Cell { outlet: :onward(8), reach: 2, floor: 10 },
    Cell { outlet: :onward(9), reach: 2, floor: 10 },
    Cell { outlet: :lake, reach: 2, floor: 10 },
  ],
  cirques: [0],
}

// 0 1
//     4 5 6 7 lake
// 2 3
pub const joined = Valley {
  cells: [
    Cell { outlet: :onward(1) },
    Cell { outlet: :onward(4) },
    Cell { outlet: :onward(3), reach: 1 },
    Cell { outlet: :onward(4), reach: 1 },
    Cell { outlet: :onward(5), reach: 2 },
    Cell { outlet: :onward(6), reach: 2 },
    Cell { outlet: :onward(7), reach: 2 },
    Cell { outlet: :onward(8), reach: 2 },
    Cell { outlet: :lake, reach: 2 },
  ],
  cirques: [0, 2],
}

pub fn riding(cell: Int) -> Boulder { Boulder { cell, is_riding: true } }

pub fn lying(cell: Int) -> Boulder { Boulder { cell, is_riding: false } }

pub fn glacier_in(valley: Valley, icy_cells: [Int], boulders: [Boulder]) -> Glacier {
  ice = List.filled_by(valley.cells.size, cell => icy_cells.has(cell))
  Glacier(Start { valley: Frozen.of(valley), ice, boulders })
}

pub fn icy_cells(glacier: Glacier) -> List<Int> {
  List.filled_by(glacier.ice.size, cell => cell).filter(cell => glacier.ice[cell])
}

pub fn puzzle_of(glacier: Glacier, meadows: [Int]) -> Puzzle {
  Puzzle {
    start: Start { valley: glacier.valley, ice: glacier.ice, boulders: glacier.boulders },
    meadows,
  }
}

// Four to seven short reaches, joined in any way that a landform may be.
pub fn random_valley(edit rng: Rng) -> Valley {
  loop {
    size = 4 + rng.below(4)
    reaches = List.filled_by(size, number => {
      later = List.filled_by(size - number - 1, step => number + step + 1)
      feeds = rng.sample(later, min(later.size, [0, 1, 1, 2, 2][rng.below(5)]))
      Reach(
        "Reach",
        2 + rng.below(2),
        (0, 0),
        (1, 1),
        bend: 1,
        floor: 5 * rng.below(8),
        feeds: feeds,
      )
    })

    if has_whole_arms(reaches) and has_uneven_forks(reaches) {
      return Landform { reaches }.valley()
    }
  }
}

// Each head has a tongue of its own length. A boulder often shares a cell with the one before it.
pub fn random_glacier(valley: Valley, boulders: Int, edit rng: Rng) -> Glacier {
  var bare = glacier_in(valley, [], [])
  for cirque in valley.cirques {
    for _ in 0..rng.below(9) { bare.add_snow(cirque) }
  }

  var cell = 0
  glacier_in(
    valley,
    icy_cells(bare),
    List.filled_by(boulders, number => {
      if number == 0 or rng.chance(0.8) { cell = rng.below(valley.cells.size) }
      Boulder { cell, is_riding: bare.ice[cell] }
    }),
  )
}
