import test_tabs { BrowserTab, css, wait }
import ./colors { sign_blue }
import ./playing { color_on, open_game, open_valley, painted_ice, play_centuries }
import ./point { point }

with test_tabs

test "the map shows a lake at the end of the valley" {
  set_time_limit(120s)
  water = color_on(open_game(), "#land", point(975.0, 545.0))
  expect water.b > water.r + 60
}

test "the map shows the ice, and marks the lower route with a blue sign" {
  set_time_limit(120s)
  tab = open_game()
  expect painted_ice(tab, 1) == [0, 1, 2, 3, 4, 5]
  expect color_on(tab, "#scene", point(451.0, 418.0)) == sign_blue
}

test "centuries move the ice on the map, and Undo, Redo and Start over move it back and forth" {
  set_time_limit(120s)
  tab = open_game()
  expect tab.is_disabled("Undo") and tab.is_disabled("Redo") and tab.is_disabled("Start over")
  play_centuries(tab, "S")
  expect painted_ice(tab, 1) == [0, 1, 2, 3, 4, 5, 6, 15]
  play_centuries(tab, "WW")
  expect painted_ice(tab, 1) == [0, 1, 2, 3]
  tab.click("Start over")
  wait(1s)
  expect painted_ice(tab, 1).size == 6
  for _ in 0..3 { tab.click("Undo") }
  tab.click("Redo")
  wait(1s)
  expect painted_ice(tab, 1).size == 6
}

test "the page fits a phone, where the map stands upright" {
  set_time_limit(120s)
  tab = open_game()
  tab.resize(390, 800)
  wait(1s)
  map = tab.bounding_box(css(".map"))
  expect map.height > map.width * 1.5 and tab.attribute(css("#scene"), "width") == some("1000")
  expect not tab.overflows_horizontally(css("html"))
  expect tab.bounding_box("Undo").y < 770.0
}

test "on a phone that's on its side, Snowy is on the screen and Hint can be pressed" {
  set_time_limit(120s)
  tab = open_game()
  tab.resize(667, 375)
  wait(1s)
  expect tab.bounding_box("Snowy century").x >= 0.0
  expect not tab.bounding_box("Hint").overlaps(tab.bounding_box(css(".notebook")))
  tab.click("Hint")
  expect tab.texts(css(".century.hinted strong")) == ["Snowy"]
}

// Whether each part of the page is within the window's width, and clear of all the others.
fn has_room_for_everything(tab: BrowserTab, width: Int) -> Bool {
  // The timeline's centuries scroll inside #run, so that stands for them.
  parts = tab.bounding_boxes(
    css("h1, button:not(#run *), #run, .stars, #result, .stage, .brief, .notebook")
  )
  parts.all(part => part.x >= 0.0 and part.x + part.width <= F64(width))
    and every later in 0..parts.size { not parts[..later].any(it => it.overlaps(parts[later])) }
    and not tab.overflows_horizontally(css("html, button"))
}

fn pixels_of(tab: BrowserTab, side: Str) -> Int {
  tab.attribute(css("#scene"), side)?.to_int() else panic("the canvas has no {side}")
}

test "in a window of any shape, nothing is cut off or covered, before or after a win" {
  set_time_limit(5m)
  tab = open_valley("The Trident")
  play_centuries(tab, each("", "SMWMSWMSSS"))
  for width in [320, 390, 480, 568, 667, 740, 800, 844, 900, 1024, 1100, 1280, 1700] {
    // The last two are on each side of square, where the layout changes.
    for height in [300, width - 10, width + 10] {
      tab.resize(width, height)
      expect (width, height, has_room_for_everything(tab, width)) == (width, height, true)

      // The map keeps a useful size, and is painted the same way round as its frame.
      map = tab.bounding_box(css(".map"))
      is_painted_wide = pixels_of(tab, "width") > pixels_of(tab, "height")
      expect max(map.width, map.height) > 250.0 and is_painted_wide == (map.width > map.height)
    }
  }
}

test "the ice takes time to arrive, and Undo cuts its journey short" {
  set_time_limit(120s)
  tab = open_game()
  tab.click("Snowy century")
  wait(650ms)
  expect painted_ice(tab, 1) == [0, 1, 2, 3, 4, 5, 6]
  tab.click("Undo")
  wait(2s)
  expect painted_ice(tab, 1) == [0, 1, 2, 3, 4, 5]
}

test "the ice arrives at once for someone who asks for less motion" {
  set_time_limit(120s)
  tab = open_game()
  tab.set_reduced_motion(true)
  tab.press("1")
  wait(100ms)
  expect painted_ice(tab, 1) == [0, 1, 2, 3, 4, 5, 6, 15]
}

test "a sharper screen gets a sharper map, which is painted again" {
  set_time_limit(120s)
  tab = open_game()
  tab.resize(1280, 800, pixel_ratio: 2.0)
  tab.resize(1290, 800, pixel_ratio: 2.0)
  wait(1s)
  expect tab.attribute(css("#land"), "width") == some("2800")
  expect color_on(tab, "#land", point(540.0, 340.0)).a == 255
  expect color_on(tab, "#scene", point(110.0, 260.0)).a == 255
}

test "the keys still work after the button that had the focus is disabled" {
  tab = open_game()
  tab.click("Snowy century")
  tab.click("Undo")
  tab.press("3")
  expect tab.texts(css(".ledger dd")) == ["6", "+0", "−2", "4"] and tab.is_disabled("Redo")
}

test "a valley that's opened while the ice is moving shows its own ice" {
  set_time_limit(120s)
  tab = open_game()
  for _ in 0..3 { tab.press("1") }
  tab.click("Valleys")
  tab.click("The Conveyor")
  wait(100ms)
  expect painted_ice(tab, 2) == [0, 1, 2, 3, 4]
}

test "nothing breaks under random clicks" {
  set_time_limit(5m)
  open_game().run_random_steps(60)
}
