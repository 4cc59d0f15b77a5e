// A century is the player's only move. First every tongue melts, and then the snow pushes.
import json { Json }
import ./glacier { Glacier }
import ./valley { Valley, flow_carries_on }

part proofs/century

// `snow` is the units that each cirque gains, and `melt` is the units that each tongue loses.
pub table Climate | label: Str | snow: Int | melt: Int {
  snowy           | "Snowy"    | 2         | 0
  mild            | "Mild"     | 1         | 1
  warm            | "Warm"     | 0         | 2
}

Climate is Json

// A century happens a unit at a time, and the page shows it in the same steps.
pub type Step = melt | snow(cirque: Int)

// A century as the rules give it, without the table above: the melt, and then each head in turn.
pub spec fn steps_by_rule(climate: Climate, valley: Valley) -> [Step] {
  snow = valley.cirques.map(cirque => Step.snow(cirque))
  match climate {
    :snowy => snow + snow
    :mild => [Step.melt] + snow
    :warm => [Step.melt, Step.melt]
  }
}

pub fn steps_of(climate: Climate, valley: Valley) -> List<Step> {
  claim result == steps_by_rule(climate, valley)
  claim result.size == climate.melt + climate.snow * valley.cirques.size
  claim result.count(step => step is :melt) == climate.melt
  claim result.count(step => step is :snow(_)) == climate.snow * valley.cirques.size
  claim every i, step in result { (step is :melt) == (i < climate.melt) }
  claim every step in result { fits(step, valley) }

  var steps = List.filled(climate.melt, Step.melt)
  for _ in 0..climate.snow {
    for cirque in valley.cirques { steps.push(:snow(cirque)) }
  }

  steps
}

fn fits(step: Step, valley: Valley) -> Bool {
  match step {
    :melt => true
    :snow(cirque) => valley.has(cirque)
  }
}

pub fn take_step(edit glacier: Glacier, step: Step) {
  require fits(step, glacier.valley)

  match step {
    :melt => glacier.melt_snouts()
    :snow(cirque) => glacier.add_snow(cirque)
  }
}

// This is for the claims, which can't make a call that edits. To them it's none if it panics.
fn after_step(glacier: Glacier, step: Step) -> Glacier? {
  var after = glacier
  match step {
    :melt => after.melt_snouts()
    :snow(cirque) => if glacier.valley.has(cirque) { after.add_snow(cirque) } else { return none }
  }

  after
}

pub spec fn after_steps(glacier: Glacier, steps: [Step]) -> Glacier? {
  last = steps.last() else return glacier
  after_step(try after_steps(glacier, steps[..steps.size - 1]), last)
}

// Whether a cell has ice, with at least this many more units of ice leading on from it.
spec fn has_ice_beyond(glacier: Glacier, cell: Int, units: Int) -> Bool {
  require glacier.valley.has(cell)

  glacier.ice[cell]
    and (units <= 0 or match glacier.valley.cells[cell].outlet {
      :onward(next) => has_ice_beyond(glacier, next, units - 1)
      :fork(left, right) =>
        has_ice_beyond(glacier, left, units - 1) or has_ice_beyond(glacier, right, units - 1)
      :lake => false
    })
}

// The ice that so many rounds of melt should leave, which is all but that much of each tongue's
// end.
spec fn ice_left_by(glacier: Glacier, rounds: Int) -> [Bool] {
  range_list(0, glacier.ice.size).map(cell => has_ice_beyond(glacier, cell, rounds))
}

pub fn pass_century(edit glacier: Glacier, climate: Climate) {
  spec before = old glacier

  // A century is exactly its rounds of melt and its units of snow, whose own claims say the rest.
  claim after_steps(before, steps_by_rule(climate, before.valley)) == some(glacier)
  claim glacier.valley == before.valley and glacier.first_ice == before.first_ice
  claim glacier.snowfall == before.snowfall + climate.snow * before.valley.cirques.size
  claim glacier.melt >= before.melt
  claim glacier.units() - before.units()
    == (glacier.snowfall - before.snowfall) - (glacier.melt - before.melt)

  // No head goes without snow, and the melt takes just the last cells of each tongue.
  claim every cirque in before.valley.cirques {
    climate == :warm or glacier.ice[cirque] or before.valley.is_lake(cirque)
  }

  spec left = ice_left_by(before, climate.melt)
  claim every cell in 0..left.size { glacier.ice[cell] or not left[cell] }
  claim if climate == :warm { glacier.ice == left }

  // All else that melts is snow that has run into a lake.
  spec from_ends = before.units() - left.count(is_icy => is_icy)
  claim from_ends <= glacier.melt - before.melt <= from_ends + glacier.snowfall - before.snowfall

  // These are the harms: a boulder that vanishes, goes uphill, or moves with no ice to drive it.
  claim glacier.boulders.size == before.boulders.size
  claim every i, boulder in before.boulders { glacier.boulders[i].cell >= boulder.cell }
  claim every i, boulder in before.boulders {
    if climate == :warm { glacier.boulders[i].cell == boulder.cell }
  }

  claim every i, boulder in before.boulders {
    glacier.boulders[i].cell == boulder.cell or glacier.ice[boulder.cell]
  }

  // A boulder follows the valley, so it never jumps to another arm or leaves a lake.
  claim every i, boulder in before.boulders {
    before.valley.flows_to(boulder.cell, glacier.boulders[i].cell)
  }

  // A ridge stays where it is, and stays a ridge.
  claim every i, boulder in before.boulders {
    if before.is_piled(i) { glacier.boulders[i] == boulder and glacier.is_piled(i) }
  }

  steps = steps_of(climate, glacier.valley)
  for done, step in steps {
    invariant after_steps(before, steps[..done]) == some(glacier)
    invariant glacier.snowfall == before.snowfall + max(0, done - climate.melt)
    invariant if done <= climate.melt { glacier.ice == ice_left_by(before, done) }
    invariant every cell in 0..left.size {
      done < climate.melt or glacier.ice[cell] or not left[cell]
    }

    invariant if done >= climate.melt {
      from_ends <= glacier.melt - before.melt <= from_ends + done - climate.melt
    }

    invariant every i in 0..done {
      if steps[i] is :snow(cirque) { glacier.ice[cirque] or before.valley.is_lake(cirque) }
    }

    invariant every i, boulder in before.boulders {
      glacier.boulders[i].cell == boulder.cell
        or (done > climate.melt
          and glacier.boulders[i].cell > boulder.cell
          and glacier.ice[boulder.cell])
    }

    invariant every i, boulder in before.boulders {
      before.valley.flows_to(boulder.cell, glacier.boulders[i].cell)
    }

    spec earlier = glacier
    take_step(edit glacier, step)
    prove every i, boulder in before.boulders {
      before.valley.flows_to(boulder.cell, glacier.boulders[i].cell)
    } by {
      flow_carries_on(
        before.valley,
        boulder.cell,
        earlier.boulders[i].cell,
        glacier.boulders[i].cell,
      )
    }

    prove if done < climate.melt { glacier.ice == ice_left_by(before, done + 1) }
  }
}

// The same, for claims about more than one century.
pub fn after_century(glacier: Glacier, climate: Climate) -> Glacier? {
  var after = glacier
  pass_century(edit after, climate)
  after
}

pub spec fn after_centuries(glacier: Glacier, climates: [Climate]) -> Glacier? {
  claim if result is some(after) {
    after.valley == glacier.valley and after.boulders.size == glacier.boulders.size
  }

  last = climates.last() else return glacier
  after_century(try after_centuries(glacier, climates[..climates.size - 1]), last)
}
