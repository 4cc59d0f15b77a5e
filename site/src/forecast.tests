import test_tabs { BrowserTab, TestColor, css, wait }
import ./campaign { levels }
import ./chart { Chart }
import ./playing { color_on, open_game }
import ./point { point }

const blue = TestColor { r: 23, g: 98, b: 156, a: 255 }
const orange = TestColor { r: 217, g: 105, b: 11, a: 255 }

// Which of the cells round the first valley's snout have a badge of this color.
fn badged(tab: BrowserTab, color: TestColor) -> List<Int> {
  wait(200ms)
  centers = Chart(levels[0], false).centers
  [3, 4, 5, 6, 7, 15, 16].filter(
    cell => color_on(tab, "#scene", centers[cell] + point(-16.0, 27.0)) == color
  )
}

test "pointing at a century shows the cells that it would change, and changes nothing"
    with test_tabs {
  set_time_limit(120s)
  tab = open_game()
  tab.hover("Snowy century")
  expect badged(tab, blue) == [6, 15]
  tab.hover("Warm century")
  expect badged(tab, orange) == [4, 5]
  tab.hover(css("h1"))
  expect badged(tab, orange) == []
  expect tab.texts(css(".tally")) == ["0 used, par 3"]
}

test "the forecast outlines the granite where it would end up" with test_tabs {
  set_time_limit(120s)
  tab = open_game()
  tab.hover("Snowy century")
  wait(200ms)
  center = Chart(levels[0], false).centers[6]
  expect any reach in 18..25 {
    color_on(tab, "#scene", center + point(F64(reach), -3.0))
      == TestColor { r: 229, g: 104, b: 154, a: 255 }
  }
}
