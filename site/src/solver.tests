import random { Rng }
import ./atlas { landforms }
import ./model { Model }
import ./samples {
  forked, glacier_in, joined, lying, puzzle_of, random_glacier, random_valley, riding, straight,
}

test "it finds the way to a meadow" {
  glacier = glacier_in(straight, [0, 1], [riding(1)])
  expect solve(puzzle_of(glacier, [5]), glacier) == some([:snowy, :snowy, :warm])
}

test "it knows when no ridge can be built to turn the ice" {
  glacier = glacier_in(forked, [0], [riding(0), lying(7)])
  expect solve(puzzle_of(glacier, [3]), glacier) is none
}

// This tries every run of centuries, and takes none of the search's shortcuts.
fn is_solvable_within(puzzle: Puzzle, glacier: Glacier, centuries: Int) -> Bool {
  puzzle.is_solved(glacier)
    or (centuries > 0 and Climate.all.any(climate => {
      var next = glacier
      pass_century(edit next, climate)
      is_solvable_within(puzzle, next, centuries - 1)
    }))
}

test "its answer works, and trying everything finds none shorter" (
  shape: u8,
  cells: [u8; 4],
  meadow: u8,
) {
  valley = [straight, forked, joined][shape % 3]
  size = valley.cells.size
  boulders = cells.map(n => Boulder { cell: n % size, is_riding: n % size < 2 })
  var glacier = glacier_in(valley, [0, 1], boulders)
  puzzle = puzzle_of(glacier, [meadow % size])
  climates = solve(puzzle, glacier) else {
    expect not is_solvable_within(puzzle, glacier, 5)
    return
  }

  if not climates.is_empty() {
    expect not is_solvable_within(puzzle, glacier, climates.size - 1)
  }

  for climate in climates { pass_century(edit glacier, climate) }
  expect puzzle.is_solved(glacier)
}

// Meadows that are chosen blindly can seldom be reached. So these are where some run of centuries
// leaves the rocks, and now and then one of them is moved.
fn random_meadows(glacier: Glacier, rocks: Int, edit rng: Rng) -> List<Int> {
  var model = Model(glacier)
  for _ in 0..rng.below(8) { model.pass(Climate.all[rng.below(3)]) }
  var meadows = model.boulders()[..rocks].map(boulder => boulder.cell)
  if rng.chance(0.3) { meadows[rng.below(rocks)] = rng.below(glacier.ice.size) }
  meadows
}

test "with up to three rocks in any valley, it finds just what the model's search does" (
  seed: u32,
) {
  var rng = random.new(seed)
  valley = if rng.chance(0.3) {
    landforms[rng.below(landforms.size)].valley()
  } else {
    random_valley(edit rng)
  }

  glacier = random_glacier(valley, 4, edit rng)
  meadows = random_meadows(glacier, 1 + rng.below(3), edit rng)
  var model = Model(glacier)
  answer = solve(puzzle_of(glacier, meadows), glacier)
  expect answer?.size == model.fewest_centuries(meadows)
  if answer is some(climates) {
    for climate in climates { model.pass(climate) }
    expect model.is_won(meadows)
  }
}
