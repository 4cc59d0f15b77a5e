import test_tabs { BrowserTab, TestColor, wait }
import ./campaign { levels }
import ./century { Climate }
import ./chart { Chart, Segment }
import ./colors { blueschist, granite, sandstone }
import ./level { Level }
import ./model { Model }
import ./placement { lane_at, ring_place }
import ./playing {
  century_numbered, climates_of, color_on, description_in, open_saved, play_centuries,
}
import ./point { polar }

test "a trail runs without a gap from a rock's start to its end, by each place that a model has it" (
  valley: u8,
  climates: [Climate; 12],
) {
  level = levels[valley % levels.size]
  game = Game.made_by(level.puzzle(), climates)
  for rock, errand in level.errands {
    cells = trail_of(game, rock)
    var model = Model(Glacier(game.puzzle.start))
    for climate in game.climates {
      model.pass(climate)
      expect cells.has(model.boulders()[rock].cell)
    }

    expect cells.first() == errand.cell and cells.last() == model.boulders()[rock].cell
    expect every i in 1..cells.size { game.glacier.valley.exits(cells[i - 1]).has(cells[i]) }
  }
}

test "a trail goes round the side of the mountain that its rock did" {
  game = Game.made_by(levels[6].puzzle(), climates_of("SSSSSSSS"))

  // This grey boulder starts at the fork, and takes the Long Way to Lowdale's lake.
  expect trail_of(game, 3) == [4, 10, 11, 12, 13, 14, 15, 16, 17, 18, 19, 20, 21]
}

// Whether this could be a color that's painted thinly, over a pale ground.
fn is_wash_of(found: TestColor, color: TestColor) -> Bool {
  found.a > 0
    and [(found.r, color.r), (found.g, color.g), (found.b, color.b)].all(((seen, full)) => {
      (seen - (6 * full + 4 * 235) / 10).abs() < 25
    })
}

// The cells that a trail is painted into, and those that have its ring.
data Painted { strong: List<Int> = [], faint: List<Int> = [], rings: List<Int> = [] }

fn painted_trail(tab: BrowserTab, level: Level, rock: Int, color: TestColor) -> Painted {
  wait(200ms)
  chart = Chart(level, false)
  var painted = Painted {}
  for segment in chart.segments {
    // Another trail, a boulder or a meadow's ring can be over some of these spots, and the
    // white edge of a fork's arrow can make one look faint.
    found = [0.2, 0.28, 0.35, 0.42, 0.48, 0.55, 0.65].map(
      share => color_on(tab, "#scene", lane_at(chart, segment, share, rock))
    )
    if found.count(it => it == color) >= 2 { painted.strong.push(segment.to) }
    if found.count(it => is_wash_of(it, color)) >= 2 { painted.faint.push(segment.to) }

    middle = ring_place(chart, segment.to, rock)
    if [0.0, 2.1, 4.2].all(angle => color_on(tab, "#scene", middle + polar(angle, 10.0)) == color)
        and color_on(tab, "#scene", middle) != color {
      painted.rings.push(segment.to)
    }
  }

  painted
}

test "a trail is strong up to the moment shown, and faint from there to a ring" with test_tabs {
  set_time_limit(5m)
  tab = open_saved(12, "SMWMSWMS")

  // From Raven Dale 5, the granite goes by Raven Dale 6 and The Neck 1 to 3 to Willow Arm 1.
  expect painted_trail(tab, levels[11], 0, granite) == Painted { strong: [5, 14, 15, 16, 23] }
  tab.click(century_numbered(5))
  expect painted_trail(tab, levels[11], 0, granite)
    == Painted { strong: [5, 14, 15, 16], faint: [23], rings: [23] }
  expect painted_trail(tab, levels[11], 1, blueschist)
    == Painted { strong: [4, 5, 14, 15], faint: [16, 17], rings: [17] }
  expect painted_trail(tab, levels[11], 2, sandstone) == Painted {}
}

test "an edit sends the faint trail down the other arm" with test_tabs {
  set_time_limit(5m)
  tab = open_saved(4, "MSSSW")

  // Alder Arm begins at cell 15, and Larch Arm at 7.
  expect painted_trail(tab, levels[3], 0, blueschist)
    == Painted { strong: [4, 5, 6, 15, 16, 17, 18] }
  tab.click(century_numbered(2))
  play_centuries(tab, "W")
  expect painted_trail(tab, levels[3], 0, blueschist)
    == Painted { strong: [4], faint: [5, 6, 7, 8], rings: [8] }
}

test "the description says where each lettered rock ends up, but only while looking back"
    with test_tabs {
  tab = open_saved(12, "SMWMSWMS")
  expect not description_in(tab).contains("ends up")
  tab.click(century_numbered(5))
  expect description_in(tab).contains(
    "Granite lies at The Neck 3, and its meadow is at Willow Arm 1. It ends up at Willow Arm 1. "
      + "Blueschist rides at The Neck 2, and its meadow is at Hazel Arm 1. It ends up at Hazel Arm 1. "
      + "Sandstone lies at Pine Arm 5, and its meadow is at Pine Arm 7. It ends up at Pine Arm 5. "
  )
  expect description_in(tab).split_text("ends up").size == 4
}
