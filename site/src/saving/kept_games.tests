// Each valley's kept game, in one tab and in several.
import test_tabs { BrowserTab, TabStorageArea, css }
import ../playing {
  message_in, open_game, open_saved, open_valley, pick_valley, play_centuries, record_in, tally_in,
  timeline_in, unfinished_in,
}

with test_tabs

test "a valley keeps its game through a look at another, and a reload" {
  tab = open_valley("The Trident")
  play_centuries(tab, "SMWM")
  pick_valley(tab, "The Conveyor")
  play_centuries(tab, "SS")
  tab.reload()
  listed = unfinished_in(tab)
  pick_valley(tab, "The Trident")
  expect tally_in(tab) == "4 used, par 10"
  expect listed == ["2. The Conveyor: 2 used", "12. The Trident: 4 used"]
  tab.click("Hint")
  expect message_in(tab) == "Try a snowy century. From here it takes 6 in all."
  for _ in 0..4 { tab.click("Undo") }
  expect tally_in(tab) == "0 used, par 10" and tab.is_disabled("Undo")
}

test "choosing the valley that's half played leaves it as it is, and another starts afresh" {
  tab = open_game()
  tab.click("Snowy century")
  tab.click("Valleys")
  tab.press("1")
  tab.click("The First Ride")
  expect tally_in(tab) == "1 used, par 3"
  pick_valley(tab, "The Trident")
  expect tally_in(tab) == "0 used, par 10" and tab.is_disabled("Undo")
}

test "Next valley takes up that valley's game, and a valley that was won opens fresh" {
  tab = open_valley("The Conveyor")
  play_centuries(tab, "SS")
  pick_valley(tab, "The First Ride")
  play_centuries(tab, "SSW")
  tab.click("Next valley")
  expect tally_in(tab) == "2 used, par 5"
  play_centuries(tab, "WMW")
  expect tab.count(css(".triumph .earned")) == 3
  pick_valley(tab, "The First Ride")
  expect tally_in(tab) == "0 used, par 3" and unfinished_in(tab) == []
  expect record_in(tab, 1) == "Best 3, par 3"
}

test "each kind of edit becomes its valley's kept game" {
  (keys, expected) = each(("2", "MMW"), ("i 2", "MSMW"), ("delete", "MW"))
  tab = open_saved(12, "SMW")
  for key in "home {keys}".words() { tab.press(key) }
  _ = open_valley("The Conveyor")
  expect timeline_in(open_valley("The Trident")) == "{expected}, now"
}

test "each tab takes up the games that were left in the others" {
  set_time_limit(120s)
  first = open_valley("The Trident")
  play_centuries(first, "SMWM")
  pick_valley(first, "The Conveyor")
  second = open_valley("The Bulldozer")
  play_centuries(second, "SS")
  play_centuries(first, "S")
  pick_valley(first, "The Bulldozer")
  expect tally_in(first) == "2 used, par 5"
  pick_valley(second, "The Trident")
  expect tally_in(second) == "4 used, par 10"
  expect unfinished_in(open_game())
    == ["2. The Conveyor: 1 used", "3. The Bulldozer: 2 used", "12. The Trident: 4 used"]
}

test "a game that was started over stays so, though another tab reloads the earlier one" {
  first = open_valley("The Trident")
  play_centuries(first, "SM")
  second = open_game()
  second.click("Start over")
  first.reload()
  expect tally_in(first) == "2 used, par 10" and unfinished_in(first) == []
}

test "R does nothing to a valley's game in a tab where there's nothing to start over" {
  (first, second) = (open_game(), open_game())
  play_centuries(first, "SM")
  second.press("r")
  expect unfinished_in(second) == ["1. The First Ride: 2 used"]
}

test "a tab that slept through another's moves neither misses them nor saves over them" {
  tab = open_game()
  play_centuries(tab, "S")
  games = `{"latest":[[12,{"valley":12,"climates":["snowy","mild"],"move":2}]]}`
  tab.store(:local, "glacier.games", games, is_heard: false)
  if each(false, true) { play_centuries(tab, "W") }
  pick_valley(tab, "The Trident")
  expect tally_in(tab) == "2 used, par 10"
}

fn saves_in(tab: BrowserTab) -> List<Text?> {
  [TabStorageArea.local, :tab].flat_map(
    area => tab.stored_keys(area).map(it => tab.stored(area, it))
  )
}

test "a look saves nothing, so it can't displace another tab's later game" {
  tab = open_game()
  play_centuries(tab, "SSW")
  open_game().press("z")
  before = saves_in(tab)
  for key in ["left", "home", "1", "right", "end"] { tab.press(key) }
  expect saves_in(tab) == before and tally_in(open_game()) == "2 used, par 3"
}
