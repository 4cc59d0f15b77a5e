// Saves that fail, as when the storage is full.
import test_tabs { css }
import ../playing {
  game_in, losing_saves, message_in, open_game, open_valley, pick_valley, play_centuries, record_in,
  screen_in, tally_in, timeline_in, unfinished_in,
}

with test_tabs

test "the page says that a save has failed until a move has saved it, but a hint comes first" {
  tab = open_game()
  tab.set_storage_full(true)
  tab.click(each("Warm century", "Sound"))
  expect message_in(tab) == "Your changes couldn't be saved on this device."
  expect not tab.is_visible("Dismiss")
  tab.click("Hint")
  expect tab.has_text(css(".notice p"), "From here it takes")
  tab.set_storage_full(false)
  tab.click("Warm century")
  expect tab.count(css(".notice p")) == 0
}

test "a win that found the storage full is still there after the next valley and a reload" {
  tab = open_game()
  tab.set_storage_full(true)
  play_centuries(tab, "SSW")
  tab.set_storage_full(false)
  tab.click("Next valley")
  tab.reload()
  expect record_in(tab, 1) == "Best 3, par 3"
}

test "once there's room, any move saves all that the page shows, and keeps another tab's record" {
  tab = open_game()
  tab.set_storage_full(true)
  play_centuries(tab, "SSW")
  tab.click("Next valley")
  play_centuries(tab, "SS")
  tab.press("z")
  tab.set_storage_full(false)
  had_other = each(false, true)
  if had_other { tab.store(:local, "glacier.records", `{"best":[[4,5]]}`) }
  tab.press(each("1", "z", "y", "r"))

  later = open_game()
  expect screen_in(later) == screen_in(tab)
  expect record_in(later, 1) == "Best 3, par 3"
  later.click("Valleys")
  expect later.count(css("#record-4 .earned")) == (if had_other { 3 } else { 0 })
}

test "with the storage full, games last for the visit, and are saved once there's room" {
  set_time_limit(120s)
  tab = open_valley("The Trident")
  tab.set_storage_full(true)
  play_centuries(tab, "SMWM")
  pick_valley(tab, "The Conveyor")
  play_centuries(tab, "SS")
  pick_valley(tab, "The Trident")
  games: List<Text> = ["2. The Conveyor: 2 used", "12. The Trident: 4 used"]
  expect tally_in(tab) == "4 used, par 10" and unfinished_in(tab) == games
  tab.set_storage_full(false)
  pick_valley(tab, "The First Ride")
  expect unfinished_in(open_game()) == games
}

test "a game that couldn't be saved gives way to a later move in another tab" {
  set_time_limit(120s)
  first = open_valley("The Trident")
  first.set_storage_full(true)
  play_centuries(first, "SMWM")
  first.set_storage_full(false)
  play_centuries(open_game(), "W")
  expect unfinished_in(first) == ["12. The Trident: 1 used"]
  pick_valley(first, "The Conveyor")
  expect unfinished_in(open_game()) == ["12. The Trident: 1 used"]
}

test "a reload keeps a game that reached only its tab's bookmark, and a new tab shows it" {
  set_time_limit(120s)
  tab = open_valley("The Trident")
  play_centuries(tab, "SM")
  losing_saves(tab, ["glacier.games", "glacier.bookmark"], () => play_centuries(tab, "WMSW"))
  tab.reload()
  expect timeline_in(tab) == "SMWMSW, now" and unfinished_in(tab) == ["12. The Trident: 6 used"]
  tab.close()
  later = open_game()
  expect timeline_in(later) == "SMWMSW, now" and tally_in(later) == "6 used, par 10"
}

test "a new tab shows the latest game, though the storage had room for only a bookmark or two" {
  set_time_limit(120s)
  tab = open_valley("The Trident")
  play_centuries(tab, "SM")
  losing_saves(tab, ["glacier.games"], () => play_centuries(tab, "W"))
  losing_saves(tab, ["glacier.games", "glacier.bookmark"], () => play_centuries(tab, "M"))
  tab.reload()
  expect timeline_in(open_game()) == "SMWM, now"
}

test "a link leaves alone a game that reached only its tab's storage" {
  set_time_limit(120s)
  tab = open_valley("The Trident")
  losing_saves(tab, ["glacier.games", "glacier.bookmark"], () => {
    tab.visit("/?valley=12&run=WWW")
    tab.click("Undo")
    tab.back()
    play_centuries(tab, "SMW")
  })

  tab.forward()
  if each(false, true) { tab.reload() }
  play_centuries(tab, "SS")
  expect timeline_in(tab) == "WWSS, now" and unfinished_in(tab) == ["12. The Trident: 3 used"]
}

test "a link opens with the storage full, and again after a reload" {
  tab = open_game()
  tab.set_storage_full(true)
  tab.visit("/?valley=12&run=SM")
  tab.reload()
  expect game_in(tab) == "The Trident: SM, now"
}
