import ./atlas { landforms }
import ./campaign { level_numbered, levels }
import ./point { distance }

test "no flag hides a cell, a sign or another flag" {
  for level in levels {
    for is_upright in [false, true] {
      chart = Chart(level, is_upright)
      var taken = landmarks(chart)
      for flag in flag_places(chart, level.meadows()) {
        expect nearest(flag, taken) > 42.0
        taken.push(flag)
      }
    }
  }
}

test "in valley 172, where three meadows surround a fork, each flag stands apart by its own" {
  level = level_numbered(172)
  chart = Chart(level, false)
  meadows = level.errands.map(errand => errand.meadow)
  flags = flag_places(chart, meadows)
  for rock, flag in flags {
    expect nearest(flag, flags[..rock]) > 42.0
    expect nearest(flag, meadows.map(meadow => chart.centers[meadow]))
      == distance(flag, chart.centers[meadows[rock]])
  }
}

// Whether two upright boxes overlap, given their middles and their sizes.
fn overlap(a: Point, a_size: Point, b: Point, b_size: Point) -> Bool {
  2.0 * (a.x - b.x).abs() < a_size.x + b_size.x and 2.0 * (a.y - b.y).abs() < a_size.y + b_size.y
}

// These are the sizes that are painted.
const cloth = point(36.0, 25.0)
const letter_size = point(12.0, 12.0)

fn sign_size(chart: Chart) -> Point {
  point(64.0, 30.0) * (if chart.is_upright { 1.3 } else { 1.0 })
}

fn fault_in_flags(chart: Chart, meadows: [Int]) -> Text? {
  signs = sign_places(chart)
  flags = flag_places(chart, meadows)
  for rock, flag in flags {
    own = distance(flag, chart.centers[meadows[rock]])
    others = meadows.filter(it => it != meadows[rock]).map(it => chart.centers[it])
    if own > 80.0 or nearest(flag, others) <= own { return "a flag isn't by its own meadow" }
    if nearest(flag + point(-16.0, 30.0), others) < 27.0 { return "a pole is in another meadow" }
    if flags[..rock].any(it => overlap(flag, cloth, it, cloth)) { return "a flag hides a flag" }
    if signs.any(it => overlap(flag, cloth, it, sign_size(chart))) { return "a flag hides a sign" }
    if chart.centers.any(it => overlap(flag, cloth, it, point(28.0, 28.0))) {
      return "a flag hides a boulder"
    }

    if not (18.0 < flag.x < chart.width - 18.0 and 12.0 < flag.y < chart.height - 12.0) {
      return "a flag is off the map"
    }
  }

  none
}

// A made-up valley can have its meadows anywhere, so this takes every three cells of land.
test "wherever three meadows lie, each flag is in plain sight and by its own" {
  set_time_limit(120s)
  chart = Chart(
    Level {
      ..levels[0],
      landform: landforms[each(0..landforms.size)],
      is_mirrored: each(false, true),
    },
    each(false, true),
  )
  land = List.filled_by(chart.centers.size, cell => cell).filter(it => not chart.valley.is_lake(it))
  for first in land {
    for second in land.filter(it => it != first) {
      for third in land.filter(it => it != first and it != second) {
        meadows = [first, second, third]
        expect (meadows, fault_in_flags(chart, meadows)) == (meadows, none)
      }
    }
  }
}

// Points along a reach's name. A letter is about half as wide as the type is high.
fn points_along_name(chart: Chart, level: Level, reach: Int) -> List<Point> {
  (place, size) = (name_place(chart, level, reach), level.landform.reaches[reach].name.size)
  step = place.heading * (if chart.is_upright { 10.5 } else { 8.5 })
  List.filled_by(size, letter => place.at + step * (F64(letter) - F64(size - 1) / 2.0))
}

test "on a phone, the sign at the Trident's second fork doesn't cover the name of The Neck" {
  chart = Chart(levels[11], true)
  sign = sign_place(chart, Segment { from: 16, to: 17 })
  for letter in points_along_name(chart, levels[11], 2) {
    expect not overlap(letter, letter_size, sign, sign_size(chart))
  }
}

test "in the first 200 valleys, no name is under a sign, a flag or the ice" {
  set_time_limit(120s)
  for id in 1..=200 {
    level = level_numbered(id)
    for chart in [Chart(level, false), Chart(level, true)] {
      flags = flag_places(chart, level.meadows())
      for number, reach in level.landform.reaches {
        is_hidden = points_along_name(chart, level, number).any(letter => {
          sign_places(chart).any(sign => overlap(letter, letter_size, sign, sign_size(chart)))
            or flags.any(flag => overlap(letter, letter_size, flag, cloth))
            or nearest(letter, chart.centers) < 36.0
        })

        expect (id, reach.name, is_hidden) == (id, reach.name, false)
      }
    }
  }
}

test "in any cell, the trails and their rings keep clear of each other and of the signs" {
  for landform in landforms {
    for (is_mirrored, is_upright) in [(false, false), (false, true), (true, false), (true, true)] {
      chart = Chart(Level { ..levels[0], landform, is_mirrored }, is_upright)
      signs = sign_places(chart)
      for segment in chart.segments {
        rings = [0, 1, 2].map(rock => ring_place(chart, segment.to, rock))
        lines = [0, 1, 2].map(
          rock => List.filled_by(13, at => lane_at(chart, segment, F64(at) / 12.0, rock))
        )
        for rock, ring in rings {
          expect nearest(ring, rings[..rock]) > 20.0
          expect nearest(ring, chart.centers) == distance(ring, chart.centers[segment.to])
          expect not signs.any(sign => overlap(ring, point(26.5, 26.5), sign, sign_size(chart)))

          // A trail is 8 wide, and the forecast runs down the middle of the valley.
          others = lines[..rock].flat_map(line => line) + chart.trace(segment, 12)
          expect lines[rock].all(at => nearest(at, others) > 8.0)
        }
      }
    }
  }
}
