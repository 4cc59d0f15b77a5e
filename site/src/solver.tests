import ./samples { forked, glacier_in, joined, lying, puzzle_of, riding, straight }

test "it finds the way to a meadow" {
  glacier = glacier_in(straight, [0, 1], [riding(1)])
  expect solve(puzzle_of(glacier, [5]), glacier) == some([:snowy, :snowy, :warm])
}

test "it knows when no ridge can be built to turn the ice" {
  glacier = glacier_in(forked, [0], [riding(0), lying(7)])
  expect solve(puzzle_of(glacier, [3]), glacier) is none
}

// This tries every run of centuries, and takes none of the search's shortcuts.
fn is_solvable_within(puzzle: Puzzle, glacier: Glacier, centuries: Int) -> Bool {
  puzzle.is_solved(glacier)
    or (centuries > 0 and Climate.all.any(climate => {
      var next = glacier
      pass_century(edit next, climate)
      is_solvable_within(puzzle, next, centuries - 1)
    }))
}

test "its answer works, and trying everything finds none shorter" (
  shape: u8,
  cells: [u8; 4],
  meadow: u8,
) {
  valley = [straight, forked, joined][shape % 3]
  size = valley.cells.size
  boulders = cells.map(n => Boulder { cell: n % size, is_riding: n % size < 2 })
  var glacier = glacier_in(valley, [0, 1], boulders)
  puzzle = puzzle_of(glacier, [meadow % size])
  climates = solve(puzzle, glacier) else {
    expect not is_solvable_within(puzzle, glacier, 5)
    return
  }

  if not climates.is_empty() {
    expect not is_solvable_within(puzzle, glacier, climates.size - 1)
  }

  for climate in climates { pass_century(edit glacier, climate) }
  expect puzzle.is_solved(glacier)
}
