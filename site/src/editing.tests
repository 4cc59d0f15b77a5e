// Editing a game, on the page.
import test_tabs { BrowserTab, css, wait }
import ./playing {
  century_numbered, hint_in, open_game, open_saved, open_valley, painted_ice, play_centuries,
  timeline_in,
}

with test_tabs

// What the picker says of a valley's unfinished game, and of its record.
fn record_in(tab: BrowserTab, valley: Int) -> List<Text> {
  tab.click("Valleys")
  words = tab.texts(css("#record-{valley} :is(.used, small)"))
  tab.click("Close")
  words
}

// The result's words and stars, once the ice has stopped.
fn result_in(tab: BrowserTab) -> (Text, Int) {
  wait(4s)
  (tab.texts(css("#result strong")).join(""), tab.count(css(".triumph .earned")))
}

test "replacing a century can win, and one Undo brings back the run and the moment" {
  tab = open_valley("The Trident")
  play_centuries(tab, "SSWMSWMSSS")
  tab.click(century_numbered(2))
  expect hint_in(tab) == "Try a mild century. From here it takes 9 in all."
  tab.click("Mild century")
  expect result_in(tab) == ("Found, after 10 centuries", 3) and tab.count(css(".notice p")) == 0
  expect timeline_in(tab) == "SMWMSWMSSS, now" and tab.count(css(".rocks .delivered")) == 3
  tab.click("Undo")
  expect timeline_in(tab) == "SSWMSWMSSS, before 2"
  expect record_in(tab, 12) == ["10 used", "Best 10, par 10"]
}

test "an edit moves on one, and after a reload Undo steps back through the edited centuries" {
  tab = open_valley("Turned Aside")
  play_centuries(tab, "MSSSW")
  tab.click(century_numbered(2))
  play_centuries(tab, "W")
  expect timeline_in(tab) == "MWSSW, before 3"
  expect tab.texts(css(".routes .taken :is(span, b)")) == ["Alder Arm", "10 m"]
  tab.press("right")
  expect tab.texts(css(".routes .taken span")) == ["Larch Arm"]
  expect tab.texts(css(".routes b")) == ["25 m", "30 m"]
  tab.reload()
  expect timeline_in(tab) == "MWSSW, now" and hint_in(tab) == "A snowy century will finish it."
  tab.click("Undo")
  expect timeline_in(tab) == "MWSS, now"
}

test "an edit that wins drops the centuries after the win, until it's undone" {
  tab = open_game()
  play_centuries(tab, "SMWWW")
  tab.click(century_numbered(2))
  tab.click("Snowy century")
  expect timeline_in(tab) == "SSW, now" and result_in(tab) == ("Found, after 3 centuries", 3)
  tab.click("Undo")
  expect timeline_in(tab) == "SMWWW, before 2"
  tab.click("Redo")
  expect timeline_in(tab) == "SSW, now" and tab.is_visible("Found, after 3 centuries")
}

test "a century that replaces another is played on the map, from the moment shown" {
  set_time_limit(120s)
  tab = open_saved(1, "WW")
  for key in ["home", "1"] { tab.press(key) }
  wait(650ms)
  expect painted_ice(tab, 1) == [0, 1, 2, 3, 4, 5, 6]
  wait(2s)
  expect painted_ice(tab, 1) == [0, 1, 2, 3, 4, 5, 6, 15]
}
