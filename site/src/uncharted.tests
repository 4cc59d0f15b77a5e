import test_tabs { css }
import ./model { Model }
import ./playing { description_in, open_valley, play_centuries }
import ./solver { solve }

test "an uncharted valley can be solved in par, and no sooner" {
  set_time_limit(120s)
  for id in List.filled_by(48, n => 13 + n) + [999_999, Int.max_value()] {
    level = uncharted_level(id)
    puzzle = level.puzzle()
    expect 6 <= level.par <= 9
    expect solve(puzzle, Glacier(puzzle.start))?.size == some(level.par)

    // The generator and the solver share their search, and the model doesn't.
    meadows = level.errands.map(errand => errand.meadow)
    expect Model(Glacier(puzzle.start)).fewest_centuries(meadows, limit: 9) == some(level.par)
  }
}

test "the last charted valley leads to an uncharted one, which is the same after a reload"
    with test_tabs {
  tab = open_valley("The Trident")
  play_centuries(tab, "SMWMSWMSSS")
  tab.click("Next valley")
  expect tab.texts(css(".eyebrow")) == ["Valley 13"]
  tab.click("Snowy century")
  map = description_in(tab)
  tab.reload()
  expect description_in(tab) == map
}
