// What the signs on the map and the notebook both say about each fork.
import ./glacier { Glacier }

// `entrance` is an arm's first cell, and the heights are in meters.
pub data Arm { key entrance: Int, reach: Int, floor: Int, ridges: Int, is_taken: Bool }

pub data Fork { key cell: Int, arms: List<Arm> }

pub fn Arm.height(self) -> Int { @floor + @ridges }

pub fn forks_of(glacier: Glacier) -> List<Fork> {
  claim every cell, place in glacier.valley.cells {
    (place.outlet is :fork(_, _)) == any fork in result { fork.cell == cell }
  }

  // Each arm is shown with its true height, and is marked just if the ice would take it.
  claim every fork in result {
    fork.arms.map(arm => arm.entrance) == glacier.valley.exits(fork.cell)
      and every arm in fork.arms {
        arm.floor == glacier.valley.cells[arm.entrance].floor
          and arm.reach == glacier.valley.cells[arm.entrance].reach
          and arm.height() == glacier.height_by_rule(arm.entrance)
          and arm.is_taken == (arm.entrance == glacier.next_cell(fork.cell))
      }
  }

  glacier.valley.forks().map(cell => Fork { cell, arms: arms_at(glacier, cell) })
}

fn arms_at(glacier: Glacier, fork: Int) -> List<Arm> {
  proved require glacier.valley.has(fork) and not glacier.valley.is_lake(fork)

  // The arm that's marked is never shown as higher than the other.
  claim every arm in result {
    every other in result { not arm.is_taken or arm.height() <= other.height() }
  }

  taken = glacier.next_cell(fork)
  glacier.valley.exits(fork).map(entrance => Arm {
    entrance,
    reach: glacier.valley.cells[entrance].reach,
    floor: glacier.valley.cells[entrance].floor,
    ridges: glacier.ridge_height(entrance),
    is_taken: entrance == taken,
  })
}
