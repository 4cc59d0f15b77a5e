import test_tabs { css }
import ./playing {
  losing_saves, open_game, open_valley, open_with_saves, pick_valley, play_centuries, record_in,
  tally_in, timeline_in, unfinished_in,
}

with test_tabs

test "a valley keeps its game through a look at another, and a reload" {
  tab = open_valley("The Trident")
  play_centuries(tab, "SMWM")
  pick_valley(tab, "The Conveyor")
  play_centuries(tab, "SS")
  tab.reload()
  listed = unfinished_in(tab)
  pick_valley(tab, "The Trident")
  expect tally_in(tab) == "4 used, par 10"
  expect listed == ["2. The Conveyor: 2 used", "12. The Trident: 4 used"]
  tab.click("Hint")
  expect tab.texts(css(".notice p")) == ["Try a snowy century. From here it takes 6 in all."]
  for _ in 0..4 { tab.click("Undo") }
  expect tally_in(tab) == "0 used, par 10" and tab.is_disabled("Undo")
}

test "Next valley takes up that valley's game, and a valley that was won opens fresh" {
  tab = open_valley("The Conveyor")
  play_centuries(tab, "SS")
  pick_valley(tab, "The First Ride")
  play_centuries(tab, "SSW")
  tab.click("Next valley")
  expect tally_in(tab) == "2 used, par 5"
  play_centuries(tab, "WMW")
  expect tab.count(css(".triumph .earned")) == 3
  pick_valley(tab, "The First Ride")
  expect tally_in(tab) == "0 used, par 3" and unfinished_in(tab) == []
  expect record_in(tab, 1) == "Best 3, par 3"
}

test "each tab takes up the games that were left in the others" {
  set_time_limit(120s)
  first = open_valley("The Trident")
  play_centuries(first, "SMWM")
  pick_valley(first, "The Conveyor")
  second = open_valley("The Bulldozer")
  play_centuries(second, "SS")
  play_centuries(first, "S")
  pick_valley(first, "The Bulldozer")
  expect tally_in(first) == "2 used, par 5"
  pick_valley(second, "The Trident")
  expect tally_in(second) == "4 used, par 10"
  expect unfinished_in(open_game())
    == ["2. The Conveyor: 1 used", "3. The Bulldozer: 2 used", "12. The Trident: 4 used"]
}

test "a picker that's open follows another tab's moves" {
  (first, second) = (open_game(), open_game())
  first.click("Valleys")
  play_centuries(second, "SM")
  expect first.texts(css(".valley .used")) == ["2 used"] and tally_in(first) == "0 used, par 3"
}

test "a game that was started over stays so, though another tab reloads the earlier one" {
  first = open_valley("The Trident")
  play_centuries(first, "SM")
  second = open_game()
  second.click("Start over")
  first.reload()
  expect tally_in(first) == "2 used, par 10" and unfinished_in(first) == []
}

test "R does nothing to a valley's game in a tab where there's nothing to start over" {
  (first, second) = (open_game(), open_game())
  play_centuries(first, "SM")
  second.press("r")
  expect unfinished_in(second) == ["1. The First Ride: 2 used"]
}

test "a new tab shows the kept game, though R was pressed in a tab that's behind" {
  set_time_limit(120s)
  first = open_valley("The Trident")
  second = open_game()
  play_centuries(second, "SMWMSWMS")
  second.close()
  first.press("r")
  expect tally_in(first) == "0 used, par 10"
  later = open_game()
  expect timeline_in(later) == "SMWMSWMS, now"
  play_centuries(later, "S")
  pick_valley(first, "The Trident")
  expect timeline_in(first) == "SMWMSWMSS, now"
}

test "a new tab opens the valley that was last chosen, which neither a reload nor an idle R is" {
  set_time_limit(120s)
  (first, second) = (open_valley("The Trident"), open_valley("The Conveyor"))
  first.press("r")
  first.reload()
  expect open_game().texts(css("h2")) == ["The Conveyor"]
  pick_valley(first, "The Trident")
  second.reload()
  expect open_game().texts(css("h2")) == ["The Trident"]
}

const trident_games = `{"latest":[[12,{"valley":12,"climates":["snowy","mild"],"move":2}]]}`

test "a tab that slept through another's moves neither misses them nor saves over them" {
  tab = open_game()
  play_centuries(tab, "S")
  tab.store(:local, "glacier.games", trident_games, is_heard: false)
  if each(false, true) { play_centuries(tab, "W") }
  pick_valley(tab, "The Trident")
  expect tally_in(tab) == "2 used, par 10"
}

test "with the storage full, games last for the visit, and are saved once there's room" {
  set_time_limit(120s)
  tab = open_valley("The Trident")
  tab.set_storage_full(true)
  play_centuries(tab, "SMWM")
  pick_valley(tab, "The Conveyor")
  play_centuries(tab, "SS")
  pick_valley(tab, "The Trident")
  games: List<Text> = ["2. The Conveyor: 2 used", "12. The Trident: 4 used"]
  expect tally_in(tab) == "4 used, par 10" and unfinished_in(tab) == games
  tab.set_storage_full(false)
  pick_valley(tab, "The First Ride")
  expect unfinished_in(open_game()) == games
}

test "a game that couldn't be saved gives way to a later move in another tab" {
  set_time_limit(120s)
  first = open_valley("The Trident")
  first.set_storage_full(true)
  play_centuries(first, "SMWM")
  first.set_storage_full(false)
  play_centuries(open_game(), "W")
  expect unfinished_in(first) == ["12. The Trident: 1 used"]
  pick_valley(first, "The Conveyor")
  expect unfinished_in(open_game()) == ["12. The Trident: 1 used"]
}

test "a reload keeps a game that reached only its tab's bookmark, and a new tab shows it" {
  set_time_limit(120s)
  tab = open_valley("The Trident")
  play_centuries(tab, "SM")
  losing_saves(tab, ["glacier.games", "glacier.bookmark"], () => play_centuries(tab, "WMSW"))
  tab.reload()
  expect timeline_in(tab) == "SMWMSW, now" and unfinished_in(tab) == ["12. The Trident: 6 used"]
  tab.close()
  later = open_game()
  expect timeline_in(later) == "SMWMSW, now" and tally_in(later) == "6 used, par 10"
}

test "a new tab shows the latest game, though the storage had room for only a bookmark or two" {
  set_time_limit(120s)
  tab = open_valley("The Trident")
  play_centuries(tab, "SM")
  losing_saves(tab, ["glacier.games"], () => play_centuries(tab, "W"))
  losing_saves(tab, ["glacier.games", "glacier.bookmark"], () => play_centuries(tab, "M"))
  tab.reload()
  expect timeline_in(open_game()) == "SMWM, now"
}

test "kept games that can't be read cost neither the records nor the game on the screen" {
  tab = open_game()
  play_centuries(tab, "SSW")
  tab.click("Next valley")
  play_centuries(tab, "SS")
  tab.store(:local, "glacier.games", "\{")
  tab.reload()
  expect unfinished_in(tab) == ["2. The Conveyor: 2 used"]
  expect tab.stored(:local, "glacier.records") == `{"best":[[1,3]]}`
}

test "a record or a kept game that can't be read costs only itself" {
  set_time_limit(120s)
  records = `{"best":[[1,3],[2,"x"],[3,-5],[4,7],[13,11]]}`
  games = `{"latest":[[12,{"valley":12,"climates":["snowy","mild"],"move":2}],`
    + `[2,{"valley":2,"climates":["x"],"move":1}]]}`
  tab = open_with_saves(records: records, games: games)
  expect unfinished_in(tab) == ["12. The Trident: 2 used"]
  tab.click("Valleys")
  expect tab.texts(css(".earned-stars")) == ["5 of 36 stars"]
  expect tab.texts(css(":is(#record-2, #record-3, #record-13) small"))
    == ["Par 5", "Par 5", "Best 11, par 8"]
  tab.click("The Conveyor")
  play_centuries(tab, "SSWMW")
  tab.reload()
  tab.click("Valleys")
  expect tab.texts(css(".earned-stars")) == ["8 of 36 stars"]
  tab.click("The Trident")
  expect timeline_in(tab) == "SM, now"
}

const old_trident = `{"valley":12,"climates":["snowy","mild","warm","mild"]}`

test "the game in an old save becomes its valley's kept game" {
  tab = open_with_saves(records: `{"best":[[1,3]]}`, shared_bookmark: old_trident)
  pick_valley(tab, "The First Ride")
  tab.reload()
  expect record_in(tab, 1) == "Best 3, par 3"
  pick_valley(tab, "The Trident")
  expect tally_in(tab) == "4 used, par 10"
}

test "a new tab shows the unfinished game, whatever an old save's bookmark has in its valley" {
  shared = each(
    `{"valley":12}`,
    `{"valley":12,"climates":["warm"],"move":2}`,
    `{"valley":12,"climates":["warm"],"is_borrowed":true}`,
  )
  tab = open_with_saves(games: trident_games, shared_bookmark: shared)
  expect timeline_in(tab) == "SM, now" and tally_in(tab) == "2 used, par 10"
}

test "an old save's two bookmarks are both kept, and in one valley the last moved counts" {
  (shared, games) = each(
    (`{"valley":2,"climates":["snowy"]}`, "2. The Conveyor: 1 used; 12. The Trident: 4 used"),
    (`{"valley":12,"climates":["snowy"]}`, "12. The Trident: 1 used"),
    (`{"valley":12,"climates":[]}`, "12. The Trident: 4 used"),
    (`{"valley":1,"climates":["snowy","snowy","warm"]}`, "12. The Trident: 4 used"),
  )
  tab = open_with_saves(shared_bookmark: shared, tab_bookmark: old_trident)
  expect tally_in(tab) == "4 used, par 10"
  pick_valley(tab, "The Bulldozer")
  expect unfinished_in(open_game()).join("; ") == games
}
