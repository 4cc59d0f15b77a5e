// The map in words, for someone who can't see it.
import ./glacier { Glacier }
import ./level { Level }

// `outcome` is the glacier at the end of the game, if the map is showing an earlier moment.
pub fn describe(level: Level, glacier: Glacier, outcome: Glacier? = none) -> Text {
  var sentences: List<Text> = ["A map of the valley."]
  for number, reach in level.landform.reaches {
    first = level.landform.first_cell(number)
    icy = glacier.ice[first..first + reach.cells].count(is_icy => is_icy)
    onward = reach.feeds.map(next => level.landform.reaches[next].name).join(" and ")
    ending = if reach.feeds.is_empty() { "ends in a lake" } else { "leads to {onward}" }
    sentences.push("{reach.name} has {reach.cells} steps, {icy} of them under ice, and {ending}.")
  }

  for number, boulder in glacier.boulders {
    state = "{if boulder.is_riding { "rides" } else { "lies" }} at {place_of(level, glacier, boulder.cell)}"
    sentences.push(match level.errands.get(number) {
      some(errand) => "{errand.rock.label} {state}, and its meadow is at {place_of(level, glacier, errand.meadow)}."
      none => "A grey boulder {state}."
    })

    if number < level.errands.size and outcome is some(last) {
      sentences.push("It ends up at {place_of(level, last, last.boulders[number].cell)}.")
    }
  }

  sentences.join(" ")
}

fn place_of(level: Level, glacier: Glacier, cell: Int) -> Text {
  reach = glacier.valley.cells[cell].reach
  "{level.landform.reaches[reach].name} {cell - level.landform.first_cell(reach) + 1}"
}
