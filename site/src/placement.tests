import ./campaign { level_numbered, levels }
import ./point { distance }

test "no flag hides a cell, a sign or another flag" {
  for level in levels {
    for is_upright in [false, true] {
      chart = Chart(level, is_upright)
      var taken = landmarks(chart)
      for errand in level.errands {
        flag = flag_place(chart, errand.meadow)
        expect nearest(flag, taken) > 42.0
        taken.push(flag)
      }
    }
  }
}

test "in valley 172, where three meadows surround a fork, each flag stands apart by its own" {
  level = level_numbered(172)
  chart = Chart(level, false)
  meadows = level.errands.map(errand => errand.meadow)
  flags = meadows.map(meadow => flag_place(chart, meadow))
  for rock, flag in flags {
    expect nearest(flag, flags[..rock]) > 42.0
    expect nearest(flag, meadows.map(meadow => chart.centers[meadow]))
      == distance(flag, chart.centers[meadows[rock]])
  }
}
