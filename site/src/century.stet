// A century is the player's only move. First every tongue melts, and then the snow pushes.
import json { Json }
import ./glacier { Glacier }
import ./valley { Valley }

// `snow` is the units that each cirque gains, and `melt` is the units that each tongue loses.
pub table Climate | label: Str | snow: Int | melt: Int {
  snowy           | "Snowy"    | 2         | 0
  mild            | "Mild"     | 1         | 1
  warm            | "Warm"     | 0         | 2
}

Climate is Json

// A century happens a unit at a time, and the page shows it in the same steps.
pub type Step = melt | snow(cirque: Int)

pub fn steps_of(climate: Climate, valley: Valley) -> List<Step> {
  claim result.count(step => step is :melt) == climate.melt
  claim result.count(step => step is :snow(_)) == climate.snow * valley.cirques.size
  claim every i, step in result { (step is :melt) == (i < climate.melt) }
  claim every step in result { fits(step, valley) }

  var steps = List.filled(climate.melt, Step.melt)
  for _ in 0..climate.snow {
    for cirque in valley.cirques { steps.push(:snow(cirque)) }
  }

  steps
}

fn fits(step: Step, valley: Valley) -> Bool {
  match step {
    :melt => true
    :snow(cirque) => valley.has(cirque)
  }
}

pub fn take_step(edit glacier: Glacier, step: Step) {
  require fits(step, glacier.valley)

  match step {
    :melt => glacier.melt_snouts()
    :snow(cirque) => glacier.add_snow(cirque)
  }
}

pub fn pass_century(edit glacier: Glacier, climate: Climate) {
  spec before = old glacier
  claim glacier.valley == before.valley and glacier.first_ice == before.first_ice
  claim glacier.snowfall == before.snowfall + climate.snow * before.valley.cirques.size
  claim glacier.melt >= before.melt
  claim glacier.units() - before.units()
    == (glacier.snowfall - before.snowfall) - (glacier.melt - before.melt)

  // These are the harms: a boulder that vanishes, goes uphill, or moves with no ice to drive it.
  claim glacier.boulders.size == before.boulders.size
  claim every i, boulder in before.boulders { glacier.boulders[i].cell >= boulder.cell }
  claim every i, boulder in before.boulders {
    if climate == :warm { glacier.boulders[i].cell == boulder.cell }
  }

  claim every i, boulder in before.boulders {
    glacier.boulders[i].cell == boulder.cell or glacier.ice[boulder.cell]
  }

  // A ridge stays where it is, and stays a ridge.
  claim every i, boulder in before.boulders {
    if before.is_piled(i) { glacier.boulders[i] == boulder and glacier.is_piled(i) }
  }

  for done, step in steps_of(climate, glacier.valley) {
    invariant every i, boulder in before.boulders {
      glacier.boulders[i].cell == boulder.cell
        or (done > climate.melt
          and glacier.boulders[i].cell > boulder.cell
          and glacier.ice[boulder.cell])
    }

    take_step(edit glacier, step)
  }
}
