// How the whole page fits its window, and how much of that the map gets.
import test_tabs { BoundingBox, BrowserTab, css, wait }
import ./campaign { levels }
import ./measuring { is_in_window }
import ./playing { open_game, open_valley, pick_valley, play_centuries }

with test_tabs

test "the page fits a phone, where the map stands upright" {
  set_time_limit(120s)
  tab = open_game()
  tab.resize(390, 800)
  wait(1s)
  map = tab.bounding_box(css(".map"))
  expect map.height > map.width * 1.5 and tab.attribute(css("#scene"), "width") == some("1000")
  expect not tab.overflows_horizontally(css("html"))
  expect tab.bounding_box("Undo").y < 770.0
}

test "on a phone that's on its side, Snowy is on the screen and Hint can be pressed" {
  set_time_limit(120s)
  tab = open_game()
  tab.resize(667, 375)
  wait(1s)
  expect tab.bounding_box("Snowy century").x >= 0.0
  expect not tab.bounding_box("Hint").overlaps(tab.bounding_box(css(".notebook")))
  tab.click("Hint")
  expect tab.texts(css(".century.hinted strong")) == ["Snowy"]
}

test "on a phone, the map and the century buttons are in the window together" {
  set_time_limit(120s)
  tab = open_game()
  for (width, height) in [(320, 568), (360, 640), (375, 667), (390, 800), (667, 375), (844, 390)] {
    tab.resize(width, height)
    button = tab.bounding_box("Mild century")
    expect (width, button.y + button.height <= F64(height)) == (width, true)
  }
}

test "on a phone, every valley has its map, timeline and century buttons in the window" {
  set_time_limit(5m)
  (width, height) = each((375, 667), (667, 375), (320, 568))
  tab = open_game()
  tab.resize(width, height)
  for level in levels {
    pick_valley(tab, level.title)
    expect (level.id, is_in_window(tab, css(".map, .timeline, .century"), width, height))
      == (level.id, true)
  }
}

// The last two heights are on each side of square, where the layout changes.
const window_shapes = [
  320, 390, 480, 568, 667, 740, 800, 844, 900, 1024, 1100, 1280, 1700,
].flat_map(width => [300, width - 10, width + 10].map(height => (width, height)))

// Whether each part of the page is within the window's width, and clear of all the others.
fn has_room_for_everything(tab: BrowserTab, width: Int) -> Bool {
  // The timeline's centuries scroll inside #run, so that stands for them.
  parts = tab.bounding_boxes(
    css("h1, button:not(#run *), #run, .stars, #result, .stage, .brief, .notebook")
  )
  parts.all(part => part.x >= 0.0 and part.x + part.width <= F64(width))
    and every later in 0..parts.size { not parts[..later].any(it => it.overlaps(parts[later])) }
    and not tab.overflows_horizontally(css("html, button"))
}

test "in a window of any shape, nothing is cut off or covered, before or after a win" {
  set_time_limit(5m)
  tab = open_valley("The Trident")
  play_centuries(tab, each("", "SMWMSWMSSS"))
  for (width, height) in window_shapes {
    tab.resize(width, height)
    expect (width, height, has_room_for_everything(tab, width)) == (width, height, true)
  }
}

fn pixels_of(tab: BrowserTab, side: Str) -> Int {
  tab.attribute(css("#scene"), side)?.to_int() else panic("the canvas has no {side}")
}

test "in a window of any shape, the map is over 250 pixels long, and painted the right way round" {
  set_time_limit(5m)
  tab = open_valley("The Trident")
  play_centuries(tab, each("", "SMWMSWMSSS"))
  for (width, height) in window_shapes {
    tab.resize(width, height)
    map = tab.bounding_box(css(".map"))
    is_painted_wide = pixels_of(tab, "width") > pixels_of(tab, "height")
    expect max(map.width, map.height) > 250.0 and is_painted_wide == (map.width > map.height)
  }
}

test "on a phone, the map keeps its least size, even beside a message or a result" {
  set_time_limit(120s)
  (window, least_width, least_height) = each(
    ((280, 568), 161.0, 256.0),
    ((320, 568), 161.0, 256.0),
    ((375, 667), 215.0, 341.0),
    ((568, 320), 243.5, 153.0),
    ((667, 375), 305.5, 192.3),
  )
  tab = open_game(window: window, has_touch_screen: each(false, true))
  var maps: List<BoundingBox> = [tab.bounding_box(css(".map"))]
  tab.click("Share")
  maps.push(tab.bounding_box(css(".map")))
  play_centuries(tab, "SSW")
  maps.push(tab.bounding_box(css(".map")))
  for map in maps {
    expect map.width >= least_width and map.height >= least_height
  }
}

test "on a phone, the map starts near the top of the window" {
  set_time_limit(120s)
  (window, lowest_top) = each(((280, 568), 143.0), ((320, 568), 143.0), ((667, 375), 48.0))
  tab = open_game(window: window, has_touch_screen: true)
  tab.tap("Share")
  expect tab.bounding_box(css(".map")).y <= lowest_top
}
