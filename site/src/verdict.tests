import test_tabs { BoundingBox, BrowserTab, css, wait }
import ./campaign { levels }
import ./chart { Chart }
import ./measuring { fixtures_of, is_in_window, is_within }
import ./playing { century_numbered, message_in, open_game, open_valley, play_centuries, tally_in }

with test_tabs

test "a win in par earns three stars, and leads on to the next valley" {
  tab = open_game()
  play_centuries(tab, "SSW")
  expect tab.is_visible("Found, after 3 centuries") and tab.is_visible("It can't be done in fewer.")
  expect tab.count(css(".triumph .earned")) == 3
  expect tab.has_text(css(".rocks"), "Pink with feldspar.")
  tab.press("enter")
  expect tab.texts(css("h2")) == ["The Conveyor"] and tally_in(tab) == "0 used, par 5"
}

test "a slower win earns fewer, and can be undone" {
  tab = open_game()
  play_centuries(tab, "WWSSS")
  expect tab.is_visible("Found, after 5 centuries") and tab.is_visible("It can be done in 3.")
  expect tab.count(css(".triumph .earned")) == 2
  tab.click("Undo")
  expect tab.is_visible("Snowy century") and not tab.is_visible("Next valley")
}

test "the result waits for the ice, and a key too many doesn't spoil it" {
  tab = open_game()
  for key in ["1", "1", "3", "1", "1"] { tab.press(key) }
  expect not tab.is_visible("Next valley")
  wait(4s)
  expect tab.is_visible("Found, after 3 centuries") and tab.is_visible("Next valley")
}

test "the page says when a rock has gone too far, until that's undone" {
  tab = open_game()
  play_centuries(tab, "SSS")
  expect tab.has_text(css(".notice"), "The granite has missed its meadow")
  play_centuries(tab, "SS")
  expect tab.has_text(css(".notice"), "The granite has gone into a lake.")
  for _ in 0..3 { tab.click("Undo") }
  expect tab.count(css(".notice p")) == 0
}

test "a warning says to change a century, at the end and while looking back" {
  tab = open_game()
  play_centuries(tab, "SSSSS")
  expect message_in(tab) == "The granite has gone into a lake. Change a century."
  tab.click(century_numbered(4))
  expect message_in(tab)
    == "The granite has missed its meadow, and ice can't flow back. Change a century."
}

test "the page names the rock that's caught in a ridge" {
  tab = open_valley("The Conveyor")
  play_centuries(tab, "MMMM")
  expect tab.has_text(css(".notice"), "The sandstone is in a ridge")
}

test "the notice and the notebook blame the rock that's stranded, and not one that's delivered" {
  tab = open_valley("The Conveyor")
  play_centuries(tab, "SSWW")
  expect tab.count(css(".notice p")) == 0 and tab.count(css(".stranded")) == 0
  play_centuries(tab, "S")
  expect tab.has_text(css(".notice"), "The blueschist has missed its meadow")
  expect tab.texts(css(".rocks small")) == ["In its meadow", "Beyond reach of its meadow"]
  expect tab.texts(css(".rocks .stranded strong")) == ["Blueschist"]
}

// How many of a valley's lakes are wholly in the window, and clear of the message.
fn lakes_in_view(tab: BrowserTab, chart: Chart, window_height: F64) -> Int {
  (map, message) = (tab.bounding_box(css(".map")), tab.bounding_box(css(".notice p")))
  scale = map.width / chart.width
  chart.lakes().count(lake => {
    center = (chart.centers[lake] + chart.headings[lake] * 14.0) * scale
    (x, y, side) = (map.x + center.x, map.y + center.y, 110.0 * scale)
    shore = BoundingBox { x: x - side / 2.0, y: y - side / 2.0, width: side, height: side }
    shore.y >= 0.0 and shore.y + side <= window_height and not shore.overlaps(message)
  })
}

test "on a phone that's on its side, a hint leaves The Trident's three lakes in view" {
  set_time_limit(120s)
  tab = open_valley("The Trident")
  tab.resize(667, 375)
  play_centuries(tab, "WW")
  tab.click("Hint")
  expect message_in(tab) == "There's no way from here. Change century 1."
  expect lakes_in_view(tab, Chart(levels[11], false), 375.0) == 3
}

test "on a phone, the warning that a rock has gone into a lake leaves both lakes in view" {
  set_time_limit(120s)
  tab = open_valley("The Crossing")
  tab.resize(375, 667)
  play_centuries(tab, "SSSSSS")
  expect tab.has_text(css(".notice p"), "The porphyry has gone into a lake.")
  expect lakes_in_view(tab, Chart(levels[9], true), 667.0) == 2
}

const unsaved = "Your changes couldn't be saved on this device."

// What's wrong with how some words are shown, given where everything was before they came.
fn fault_in_message(tab: BrowserTab, words: Str, before: [BoundingBox], width: Int) -> Text? {
  message = tab.bounding_box(css(":is([role=status], [role=alert]) :not(:has(*))", showing: words))
  button = tab.bounding_box("Mild century")
  if before.any(it => it.overlaps(message)) { return "it covers something" }
  if fixtures_of(tab) != before { return "it moves something" }
  if message.x < 0.0 or message.x + message.width > F64(width) { return "it's cut off" }

  // Just above the buttons, it's in the window whenever they and the foot of the map are.
  if not (0.0 <= button.y - message.y - message.height < 40.0) {
    return "it's far from the buttons"
  }

  none
}

test "in a window of any shape, no message covers or moves anything, and each is by the buttons" {
  set_time_limit(5m)
  tab = open_valley("The Conveyor")
  play_centuries(tab, "SSWWS")
  for width in each([280, 320, 375, 480, 540, 568], [667, 800, 844, 1100, 1280, 1700]) {
    for height in [300, width - 10, width * 16 / 9] {
      tab.resize(width, height)
      tab.press("z")
      expect tab.count(css(".notice p")) == 0
      before = fixtures_of(tab)

      // The first of these is the longest that the page has.
      for (key, words) in [
        ("y", "The blueschist has missed its meadow, and ice can't flow back. Change a century."),
        ("h", "There's no way from here. Change century 5."),
        ("z", unsaved),
      ] {
        tab.set_storage_full(words == unsaved)
        tab.press(key)
        expect (width, height, key, fault_in_message(tab, words, before, width))
          == (width, height, key, none)
      }

      tab.set_storage_full(false)
      tab.press("y")
    }
  }
}

test "no warning is longer than the one that room is kept for" {
  for rock in Rock.all {
    for standing in Standing.all { expect mishap(rock, standing).size <= longest_message.size }
  }
}

test "on a small phone that's on its side, a result's words are in their card and in the window" {
  set_time_limit(120s)
  tab = open_game(window: (568, 320), has_touch_screen: true)
  for weather in ["Snowy", "Snowy", "Warm"] { tab.tap("{weather} century") }
  wait(4s)
  words = css("#result > *")
  expect tab.texts(words) == ["Found, after 3 centuries", "It can't be done in fewer."]
  for box in tab.bounding_boxes(words) { expect is_within(box, tab.bounding_box(css(".triumph"))) }
  expect is_in_window(tab, words, 568, 320)
}

// The card is narrowest just past each width at which site/style.css changes the layout.
const widths = List.filled_by(36, step => 320 + 16 * step) + [369, 375, 561, 833, 1089, 1600]

test "in a window of any width, all of a result is inside its card" {
  set_time_limit(5m)
  link = each("/?valley=12&run=SMWMSWMSSS", "/?valley=1&run={"W".repeat(994)}SSSSSW")
  tab = open_game(address: link, has_touch_screen: each(false, true))
  tab.set_frame_rate(2)
  wait(2s)
  for width in widths {
    for height in [320, 900] {
      tab.resize(width, height)
      card = tab.bounding_box(css(".triumph"))
      is_inside = tab.bounding_boxes(css(".triumph > *, #result > *"))
          .all(it => is_within(it, card))
        and not tab.overflows_horizontally(css(".triumph, .triumph *"))
      expect (width, height, is_inside) == (width, height, true)
    }
  }
}
