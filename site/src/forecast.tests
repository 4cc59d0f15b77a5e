import test_tabs { BrowserTab, TestColor, css, wait }
import ./campaign { levels }
import ./chart { Chart }
import ./colors { blueschist, granite, ice_gained, ice_lost, jasper, porphyry, rubble, sandstone }
import ./paint/pen { lump }
import ./playing { color_on, open_game, open_valley, play_centuries, tally_in }
import ./point { Point, point }

// The cells of a valley in which all of some spots have this color.
fn cells_showing(
  tab: BrowserTab,
  valley: Int,
  color: TestColor,
  spots: fn(Point, Point) -> List<Point>,
) -> List<Int> {
  wait(200ms)
  chart = Chart(levels[valley - 1], false)
  List.filled_by(chart.centers.size, cell => cell).filter(cell => {
    spots(chart.centers[cell], chart.headings[cell]).all(at => color_on(tab, "#scene", at) == color)
  })
}

// The cells that have a whole badge of this color. The spots lie between the arms of its sign.
fn badged(tab: BrowserTab, color: TestColor, valley: Int = 1) -> List<Int> {
  corners = [point(-16.0, 27.0), point(-16.0, 19.0), point(-24.0, 27.0), point(-24.0, 19.0)]
  cells_showing(tab, valley, color, (center, _) => corners.map(corner => center + corner))
}

// The cells that have a boulder's outline. In a pile, it's `aside` from the middle of the valley.
fn outlined(
  tab: BrowserTab,
  valley: Int,
  boulder: Int,
  color: TestColor,
  aside: F64 = 0.0,
) -> List<Int> {
  cells_showing(tab, valley, color, (center, heading) => {
    at = center + heading.perpendicular() * aside - heading * (aside * aside / 160.0)
    lump(at - point(0.0, 5.0), 22.0, 7, boulder + 20)[3..]
  })
}

test "pointing at a century shows the cells that it would change, and changes nothing"
    with test_tabs {
  set_time_limit(120s)
  tab = open_game()
  tab.hover("Snowy century")
  expect badged(tab, ice_gained) == [6, 15]
  tab.hover("Warm century")
  expect badged(tab, ice_lost) == [4, 5]
  tab.hover(css("h1"))
  expect badged(tab, ice_lost) == []
  expect tally_in(tab) == "0 used, par 3"
}

test "the forecast outlines the granite where it would end up" with test_tabs {
  set_time_limit(120s)
  tab = open_game()
  tab.hover("Snowy century")
  wait(200ms)
  center = Chart(levels[0], false).centers[6]
  expect any reach in 18..25 {
    color_on(tab, "#scene", center + point(F64(reach), -3.0)) == granite
  }
}

test "the forecast shows a boulder being pushed, and none that the ice won't reach" with test_tabs {
  set_time_limit(120s)
  tab = open_valley("The Bulldozer")

  // The ice would stop at cell 15, just short of the jasper.
  tab.hover("Snowy century")
  expect outlined(tab, 3, 0, porphyry) == [4] and outlined(tab, 3, 1, jasper) == []

  play_centuries(tab, "S")
  tab.hover("Snowy century")
  expect badged(tab, ice_gained, valley: 3) == [16, 17]
  expect outlined(tab, 3, 0, porphyry) == [6] and outlined(tab, 3, 1, jasper) == [18]
}

test "a mild century's forecast moves the boulders, and leaves the end of the ice" with test_tabs {
  set_time_limit(120s)
  tab = open_valley("The Conveyor")

  // The sandstone would be set down at the fork, and then pushed into the lower arm.
  tab.hover("Mild century")
  expect outlined(tab, 2, 0, sandstone) == [5] and outlined(tab, 2, 1, blueschist) == [2]
  expect badged(tab, ice_gained, valley: 2) == [] and badged(tab, ice_lost, valley: 2) == []
}

test "the forecast follows a fork that turns partway through the century" with test_tabs {
  set_time_limit(120s)
  tab = open_valley("Turned Aside")
  play_centuries(tab, "SW")

  // The first unit of snow would push one grey boulder onto the other, and the second turn aside.
  tab.hover("Snowy century")
  expect badged(tab, ice_gained, valley: 4) == [7, 16]
  expect outlined(tab, 4, 0, blueschist) == [7]
  expect outlined(tab, 4, 1, rubble, aside: -13.5) == [17]
  expect outlined(tab, 4, 2, rubble, aside: 13.5) == []
}

test "once a fork has turned, a mild century's forecast melts one arm and fills the other"
    with test_tabs {
  set_time_limit(120s)
  tab = open_valley("Turned Aside")
  play_centuries(tab, "MM")
  tab.hover("Mild century")
  expect badged(tab, ice_lost, valley: 4) == [15] and badged(tab, ice_gained, valley: 4) == [7]
  expect outlined(tab, 4, 0, blueschist) == [6]
}

test "after a click, the forecast waits for the ice, and then shows the century after"
    with test_tabs {
  set_time_limit(120s)
  tab = open_game()
  tab.click("Snowy century")
  expect badged(tab, ice_gained) == []
  wait(2s)
  expect badged(tab, ice_gained) == [16, 17]
  tab.press("z")
  expect badged(tab, ice_gained) == [6, 15]
}

test "the forecast starts from the moment shown" with test_tabs {
  set_time_limit(120s)
  tab = open_game()
  play_centuries(tab, "SSW")
  tab.press("home")
  tab.hover("Warm century")
  expect badged(tab, ice_lost) == [4, 5]
}
