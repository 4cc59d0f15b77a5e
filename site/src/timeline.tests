import test_tabs { BoundingBox, BrowserTab, css, wait }
import ./measuring { is_in_window, is_within }
import ./playing {
  century_numbered, description_in, hint_in, message_in, moment_described_in, open_game, open_saved,
  open_valley, pick_valley, play_centuries, tally_in, timeline_in,
}

with test_tabs

test "choosing a century shows the moment before it, and Undo still takes back the last" {
  tab = open_valley("The Trident")
  play_centuries(tab, "SMWMSWMS")
  tab.click("Century 5, snowy")
  expect timeline_in(tab) == "SMWMSWMS, before 5" and tally_in(tab) == "8 used, par 10"
  expect description_in(tab).contains("Granite lies at The Neck 3,")
  expect description_in(tab).contains("Blueschist rides at The Neck 2,")
  expect tab.texts(css(".routes .taken :is(span, b)"))[..2] == ["The Neck", "20 m"]
  expect tab.texts(css(".ledger dd")) == ["8", "+4", "−4", "8"]
  expect hint_in(tab) == "Try a snowy century. From here it takes 6 in all."
  tab.click("Undo")
  expect timeline_in(tab) == "SMWMSWM, now"
  tab.click("Redo")
  expect timeline_in(tab) == "SMWMSWMS, now"
}

test "in the timeline the focus follows the moment, and elsewhere it stays" {
  tab = open_saved(1, "WMW")
  tab.click(century_numbered(2))
  tab.press("right")
  expect tab.is_focused(century_numbered(3))
  expect tab.texts(css("#run [tabindex='0']")) == ["3"]
  tab.press("right")
  expect tab.is_focused("Now")
  tab.focus("Mild century")
  tab.press("left")
  expect tab.is_focused("Mild century") and timeline_in(tab) == "WMW, before 3"
  tab.click("Now")
  expect timeline_in(tab) == "WMW, now"
  tab.click(century_numbered(3))
  tab.press("delete")
  expect tab.is_focused("Now")
}

// Whether all of a century shows in the timeline, at a size that a finger can hit.
fn can_reach(tab: BrowserTab, number: Int) -> Bool {
  box = tab.bounding_box(century_numbered(number))
  is_within(box, tab.bounding_box(css("#run"))) and min(box.width, box.height) >= 24.0
}

// These stay where they are as a game goes on, though the notebook and the buttons change.
fn map_and_controls_in(tab: BrowserTab) -> List<BoundingBox> {
  tab.bounding_boxes(css(".map, #run, .timeline > button, .centuries, .triumph, .tools button"))
}

test "in any window, the moment stays in view, and neither a look nor a long game moves anything" {
  set_time_limit(5m)

  // The second of these is won.
  letters = each("M".repeat(120), "SMWMSWMSSS")
  tab = open_saved(12, letters)
  for (width, height) in each(
    [(280, 500), (320, 568), (375, 667), (540, 300), (768, 1024)],
    [(568, 320), (667, 375), (844, 390), (1100, 700), (1700, 1000)],
  ) {
    tab.resize(width, height)
    expect (width, can_reach(tab, letters.size)) == (width, true)
    before = map_and_controls_in(tab)
    for (key, number) in [("left", letters.size), ("home", 1), ("end", letters.size)] {
      tab.press(key)
      expect (width, key, can_reach(tab, number), map_and_controls_in(tab))
        == (width, key, true, before)
    }

    tab.press("r")
    expect (width, map_and_controls_in(tab)) == (width, before)
    tab.press("z")
  }
}

test "on a narrow phone, more digits in the count don't wrap a long title" {
  set_time_limit(120s)
  tab = open_saved(6, "W".repeat(100))
  for width in 280..=330 by 10 {
    tab.resize(width, 667)
    before = map_and_controls_in(tab)
    tab.press("r")
    expect (width, map_and_controls_in(tab)) == (width, before)
    tab.press("z")
  }
}

test "scrolling down to the notebook keeps the timeline in view, and a look doesn't scroll back" {
  set_time_limit(120s)
  tab = open_saved(12, "W".repeat(40))
  tab.resize(375, 400)
  tab.scroll_by(css("html"), 0.0, tab.bounding_box("Mild century").y - 50.0)
  expect tab.bounding_box("Mild century").y < 52.0 and is_in_window(tab, css(".timeline"), 375, 400)
  before = map_and_controls_in(tab)
  tab.press("home")
  expect map_and_controls_in(tab) == before and can_reach(tab, 1)
}

test "on a phone, a finger can take out the first of 40 centuries, and put one in" {
  set_time_limit(5m)
  (width, height) = each((375, 667), (667, 375))
  tab = open_game(window: (width, height), has_touch_screen: true)
  pick_valley(tab, "The Conveyor")
  (places, start) = (map_and_controls_in(tab), description_in(tab))
  for _ in 0..40 { tab.tap("Warm century") }
  wait(8s)
  expect map_and_controls_in(tab) == places and can_reach(tab, 40) and not can_reach(tab, 1)
  expect is_in_window(tab, css(".map, .timeline, .century, .tools"), width, height)

  tab.scroll_by(css("#run"), -2000.0, 0.0)
  expect can_reach(tab, 1)
  tab.scroll_by(css("#run"), 2000.0, 0.0)

  // A hint brings its century into view, and leaves the end there too.
  tab.tap("Hint")
  expect message_in(tab) == "There's no way from here. Change century 1."
  expect can_reach(tab, 1) and can_reach(tab, 40)
  tab.tap(century_numbered(1))
  expect can_reach(tab, 1) and can_reach(tab, 2)
  tab.tap("Remove")
  expect tab.texts(css(".pocket-tally")) == ["39 used, par 5"] and moment_described_in(tab) == start

  tab.tap("Insert")
  expect is_in_window(tab, css("[role=menuitem]"), width, height)
  most_of_map = BoundingBox { ..places[0], width: 0.9 * places[0].width }
  expect not tab.bounding_box(css("[role=menu]")).overlaps(most_of_map)
  tab.tap("Insert a snowy century")
  expect timeline_in(tab) == "S{"W".repeat(39)}, before 2" and map_and_controls_in(tab) == places
}
