// The way that a rock goes in a whole game.
import ./century { Climate, after_centuries, after_century, after_steps, steps_of, take_step }
import ./game { Game }
import ./glacier { Glacier }
import ./valley { Valley }

spec fn has_no_gap(valley: Valley, cells: [Int]) -> Bool {
  every i in 1..cells.size {
    valley.has(cells[i - 1]) and valley.exits(cells[i - 1]).has(cells[i])
  }
}

// Every cell that a rock is ever in, in order.
pub fn trail_of(game: Game, rock: Int) -> List<Int> {
  require 0 <= rock < game.glacier.boulders.size
  spec start = Glacier(game.puzzle.start)
  claim result.first() == some(start.boulders[rock].cell)
  claim result.last() == some(game.glacier.boulders[rock].cell)
  claim has_no_gap(start.valley, result)

  // At every moment, the rock is on its trail.
  claim every moment in 0..=game.climates.size {
    if after_centuries(start, game.climates[..moment]) is some(then) {
      result.has(then.boulders[rock].cell)
    }
  }

  var glacier = Glacier(game.puzzle.start)
  var cells: List<Int> = [glacier.boulders[rock].cell]
  for played, climate in game.climates {
    invariant if after_centuries(start, game.climates[..played]) is some(then) { then == glacier }

    follow_century(edit glacier, climate, rock, edit cells)
  }

  cells
}

// A century can take a rock several cells, so it's followed a step at a time.
fn follow_century(edit glacier: Glacier, climate: Climate, rock: Int, edit cells: List<Int>) {
  proved require 0 <= rock < glacier.boulders.size
  proved require cells.last() == some(glacier.boulders[rock].cell)
    and has_no_gap(glacier.valley, cells)
  spec before = old glacier
  spec earlier = old cells
  claim if after_century(before, climate) returns later { later == some(glacier) }
  claim cells.last() == some(glacier.boulders[rock].cell) and has_no_gap(glacier.valley, cells)
  claim earlier.size <= cells.size and cells[..earlier.size] == earlier

  steps = steps_of(climate, glacier.valley)
  for done, step in steps {
    invariant after_steps(before, steps[..done]) == some(glacier)
    invariant glacier.valley == before.valley and glacier.boulders.size == before.boulders.size
    invariant cells.last() == some(glacier.boulders[rock].cell) and has_no_gap(before.valley, cells)

    take_step(edit glacier, step)
    cell = glacier.boulders[rock].cell
    if cell != cells[cells.size - 1] { cells.push(cell) }
  }
}
