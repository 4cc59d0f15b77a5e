import ./glacier { Boulder }
import ./samples { forked, glacier_in, lying, puzzle_of, riding }

// The lettered rock comes first, and its meadow is cell 7, in the lower arm.
fn standing_of(icy_cells: [Int], boulders: [Boulder]) -> Standing {
  glacier = glacier_in(forked, icy_cells, boulders)
  puzzle_of(glacier, [7]).standing(glacier, 0)
}

expect standing_of([0, 1, 6], [lying(7)]) == :delivered
expect standing_of([0], [lying(7), lying(7)]) == :delivered
expect standing_of([0, 1, 6, 7], [riding(7)]) == :riding
expect standing_of([0, 1, 6, 7], [lying(7), lying(7)]) == :buried
expect standing_of([0], [lying(1)]) == :lying
expect standing_of([0], [lying(6), lying(6)]) == :ridged
expect standing_of([0], [lying(8)]) == :astray
expect standing_of([0, 1, 2], [riding(2)]) == :astray
expect standing_of([0], [lying(9)]) == :sunk

test "a puzzle isn't solved until each rock is in its own meadow" {
  glacier = glacier_in(forked, [0], [lying(3), lying(7)])
  expect puzzle_of(glacier, [3, 7]).is_solved(glacier)
  expect not puzzle_of(glacier, [7, 3]).is_solved(glacier)
  expect not puzzle_of(glacier, [3, 8]).is_solved(glacier)
}
