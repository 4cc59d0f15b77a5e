// Editing a game, on the page.
import test_tabs { BrowserTab, css, wait }
import ./playing {
  century_numbered, hint_in, open_game, open_saved, open_valley, painted_ice, play_centuries,
  record_in, timeline_in, unfinished_in,
}

with test_tabs

// The result's words and stars, once the ice has stopped.
fn result_in(tab: BrowserTab) -> (Text, Int) {
  wait(4s)
  (tab.texts(css("#result strong")).join(""), tab.count(css(".triumph .earned")))
}

test "replacing a century can win, and one Undo brings back the run and the moment" {
  tab = open_valley("The Trident")
  play_centuries(tab, "SSWMSWMSSS")
  tab.click(century_numbered(2))
  expect hint_in(tab) == "Try a mild century. From here it takes 9 in all."
  tab.click("Mild century")
  expect result_in(tab) == ("Found, after 10 centuries", 3) and tab.count(css(".notice p")) == 0
  expect timeline_in(tab) == "SMWMSWMSSS, now" and tab.count(css(".rocks .delivered")) == 3
  tab.click("Undo")
  expect timeline_in(tab) == "SSWMSWMSSS, before 2"
  expect record_in(tab, 12) == "Best 10, par 10"
  expect unfinished_in(tab) == ["12. The Trident: 10 used"]
}

test "an edit moves on one, and after a reload Undo steps back through the edited centuries" {
  tab = open_valley("Turned Aside")
  play_centuries(tab, "MSSSW")
  tab.click(century_numbered(2))
  play_centuries(tab, "W")
  expect timeline_in(tab) == "MWSSW, before 3"
  expect tab.texts(css(".routes .taken :is(span, b)")) == ["Alder Arm", "10 m"]
  tab.press("right")
  expect tab.texts(css(".routes .taken span")) == ["Larch Arm"]
  expect tab.texts(css(".routes b")) == ["25 m", "30 m"]
  tab.reload()
  expect timeline_in(tab) == "MWSSW, now" and hint_in(tab) == "A snowy century will finish it."
  tab.click("Undo")
  expect timeline_in(tab) == "MWSS, now"
}

test "an edit that wins drops the centuries after the win, until it's undone" {
  tab = open_game()
  play_centuries(tab, "SMWWW")
  tab.click(century_numbered(2))
  tab.click("Snowy century")
  expect timeline_in(tab) == "SSW, now" and result_in(tab) == ("Found, after 3 centuries", 3)
  tab.click("Undo")
  expect timeline_in(tab) == "SMWWW, before 2"
  tab.click("Redo")
  expect timeline_in(tab) == "SSW, now" and tab.is_visible("Found, after 3 centuries")
}

test "a century that's put in is played on the map, from the moment shown" {
  set_time_limit(120s)
  tab = open_saved(1, "WW")
  tab.press("home")
  is_inserted = each(false, true)
  if is_inserted { tab.press("i") }
  tab.press("1")
  wait(650ms)
  expect painted_ice(tab, 1) == [0, 1, 2, 3, 4, 5, 6]
  wait(2s)
  expect painted_ice(tab, 1) == [0, 1, 2, 3, 4, 5, 6, 15]
}

test "an insert can win, and a won game that's spoiled is unfinished but keeps its record" {
  tab = open_valley("The Conveyor")
  play_centuries(tab, "SSWW")
  for target in [century_numbered(4), "Insert", "Insert a mild century"] { tab.click(target) }
  expect timeline_in(tab) == "SSWMW, now" and result_in(tab) == ("Found, after 5 centuries", 3)
  tab.click(century_numbered(4))
  tab.click("Snowy century")
  expect timeline_in(tab) == "SSWSW, before 5" and result_in(tab) == ("", 0)

  later = open_game()
  expect timeline_in(later) == "SSWSW, now" and record_in(later, 2) == "Best 5, par 5"
  expect unfinished_in(later) == ["2. The Conveyor: 5 used"]
}

test "removing centuries from a slow win makes it quicker" {
  set_time_limit(120s)
  tab = open_valley("Explore valley 13")
  play_centuries(tab, "SSMSMMSMMMW")
  expect result_in(tab) == ("Found, after 11 centuries", 1)
  for (centuries, stars) in [(10, 2), (9, 2), (8, 3)] {
    tab.click(century_numbered(8))
    tab.click("Remove")
    expect result_in(tab) == ("Found, after {centuries} centuries", stars)
  }

  expect record_in(tab, 13) == "Best 8, par 8" and unfinished_in(tab) == []
}

test "the same weather isn't a step, Remove keeps the moment, and Insert moves on" {
  tab = open_valley("The Trident")
  play_centuries(tab, "SMWM")
  tab.click("Undo")
  tab.click(century_numbered(1))
  play_centuries(tab, "SM")
  expect timeline_in(tab) == "SMW, before 3"
  tab.click("Redo")
  expect timeline_in(tab) == "SMWM, now"
  tab.click(century_numbered(2))
  tab.click("Remove")
  expect timeline_in(tab) == "SWM, before 2"
  tab.click("Insert")
  tab.click("Insert a mild century")
  expect timeline_in(tab) == "SMWM, before 3"
}

test "the keys edit too, and Undo and Redo go to a step's moments whatever was looked at since" {
  tab = open_saved(12, "SMW")
  expect tab.is_disabled("Insert") and tab.is_disabled("Remove")
  for (keys, expected) in [
    ("delete i", "SMW, now"),
    ("home i 3", "WSMW, before 2"),
    ("i escape 2", "WMMW, before 3"),
    ("right delete", "WMM, now"),
    ("home z", "WMMW, before 4"),
    ("end z", "WSMW, before 2"),
    ("home y", "WMMW, before 3"),
    ("z", "WSMW, before 2"),
    ("right r", ", now"),
    ("z", "WSMW, before 3"),
  ] {
    for key in keys.words() { tab.press(key) }
    expect (keys, timeline_in(tab), tab.count(css("[role=menu]"))) == (keys, expected, 0)
  }
}

test "a game of 500 centuries can be looked through and edited" {
  set_time_limit(5m)
  rest = "MWSM" + "SMWSM".repeat(99)
  tab = open_saved(11, "S{rest}")
  for key in ["home", "3", "i", "2", "end", "left", "delete"] { tab.press(key) }
  expect timeline_in(tab) == "WM{rest[..498]}, now"
}
