import test_tabs { css, open_blank_tab }
import ./playing { open_game, open_valley, pick_valley, play_centuries, tally_in, unfinished_in }

with test_tabs

test "a valley keeps its game through a look at another, and a reload" {
  tab = open_valley("The Trident")
  play_centuries(tab, "SMWM")
  pick_valley(tab, "The Conveyor")
  play_centuries(tab, "SS")
  tab.reload()
  listed = unfinished_in(tab)
  pick_valley(tab, "The Trident")
  expect tally_in(tab) == "4 used, par 10"
  expect listed == ["2. The Conveyor: 2 used", "12. The Trident: 4 used"]
  tab.click("Hint")
  expect tab.texts(css(".notice p")) == ["Try a snowy century. From here it takes 6 in all."]
  for _ in 0..4 { tab.click("Undo") }
  expect tally_in(tab) == "0 used, par 10" and tab.is_disabled("Undo")
}

test "Next valley takes up that valley's game, and a valley that was won opens fresh" {
  tab = open_valley("The Conveyor")
  play_centuries(tab, "SS")
  pick_valley(tab, "The First Ride")
  play_centuries(tab, "SSW")
  tab.click("Next valley")
  expect tally_in(tab) == "2 used, par 5"
  play_centuries(tab, "WMW")
  expect tab.count(css(".triumph .earned")) == 3
  pick_valley(tab, "The First Ride")
  expect tally_in(tab) == "0 used, par 3" and unfinished_in(tab) == []
  tab.click("Valleys")
  expect tab.texts(css("#record-1 small")) == ["Best 3, par 3"]
}

test "each tab takes up the games that were left in the others" {
  first = open_valley("The Trident")
  play_centuries(first, "SMWM")
  pick_valley(first, "The Conveyor")
  second = open_valley("The Bulldozer")
  play_centuries(second, "SS")
  play_centuries(first, "S")
  pick_valley(first, "The Bulldozer")
  expect tally_in(first) == "2 used, par 5"
  pick_valley(second, "The Trident")
  expect tally_in(second) == "4 used, par 10"
  expect unfinished_in(open_game())
    == ["2. The Conveyor: 1 used", "3. The Bulldozer: 2 used", "12. The Trident: 4 used"]
}

const old_trident = `{"valley":12,"climates":["snowy","mild","warm","mild"]}`

test "the game in an old save becomes its valley's kept game" {
  tab = open_blank_tab()
  tab.store(:local, "glacier.bookmark", old_trident)
  tab.store(:local, "glacier.records", `{"best":[[1,3]]}`)
  tab.visit("/")
  pick_valley(tab, "The First Ride")
  tab.reload()
  tab.click("Valleys")
  expect tab.texts(css("#record-1 small")) == ["Best 3, par 3"]
  tab.click("The Trident")
  expect tally_in(tab) == "4 used, par 10"
}
