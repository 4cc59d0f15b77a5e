// Saves that are damaged, as a whole or in some of their entries.
import json
import random { Rng }
import test_tabs { css }
import ../campaign { levels }
import ../journal { Bookmark, KeptGames, Records }
import ../playing {
  climates_of, earned_in, games_saved_in, open_game, open_valley, open_with_saves, pick_valley,
  play_centuries, records_saved_in, timeline_in, unfinished_in,
}

with test_tabs

test "a damaged bookmark opens the first valley" {
  saved = each("\{", `{"valley":-4}`, `{"valley":2,"climates":["hot"]}`)
  expect open_with_saves(shared_bookmark: saved).texts(css("h2")) == ["The First Ride"]
}

test "kept games that can't be read cost neither the records nor the game on the screen" {
  tab = open_game()
  play_centuries(tab, "SSW")
  tab.click("Next valley")
  play_centuries(tab, "SS")
  tab.store(:local, "glacier.games", "\{")
  tab.reload()
  expect unfinished_in(tab) == ["2. The Conveyor: 2 used"]
  expect tab.stored(:local, "glacier.records") == `{"best":[[1,3]]}`
}

test "records that are cut short count as none until the next win replaces them, and cost no game" {
  tab = open_valley("The Trident")
  play_centuries(tab, "SM")
  tab.store(:local, "glacier.records", `{"best":[[1,3],[4,`)
  tab.reload()
  expect earned_in(tab) == "0 of 36 stars" and unfinished_in(tab) == ["12. The Trident: 2 used"]
  pick_valley(tab, "The Conveyor")
  play_centuries(tab, "SSWMW")
  expect tab.stored(:local, "glacier.records") == `{"best":[[2,5]]}`
  expect unfinished_in(tab) == ["12. The Trident: 2 used"]
}

test "a record or a kept game that can't be read costs only itself" {
  set_time_limit(120s)
  records = `{"best":[[1,3],[2,"x"],[3,-5],[4,7],[13,11]]}`
  games = `{"latest":[[12,{"valley":12,"climates":["snowy","mild"],"move":2}],`
    + `[2,{"valley":2,"climates":["x"],"move":1}]]}`
  tab = open_with_saves(records: records, games: games)
  expect unfinished_in(tab) == ["12. The Trident: 2 used"]
  tab.click("Valleys")
  expect tab.texts(css(".earned-stars")) == ["5 of 36 stars"]
  expect tab.texts(css(":is(#record-2, #record-3, #record-13) small"))
    == ["Par 5", "Par 5", "Best 11, par 8"]
  tab.click("The Conveyor")
  play_centuries(tab, "SSWMW")
  tab.reload()
  tab.click("Valleys")
  expect tab.texts(css(".earned-stars")) == ["8 of 36 stars"]
  tab.click("The Trident")
  expect timeline_in(tab) == "SM, now"
}

// None of these is a record, a game, a whole entry or a list of centuries.
const junk = [
  `"x"`,
  `true`,
  `0`,
  `-5`,
  `2.5`,
  `1e99`,
  `99999999999999999999`,
  `["x"]`,
  `[[[1]]]`,
  `"\ud800"`,
  `{"move":1,"move":"x"}`,
]

// An entry is `[valley, value]`, and any part of that can be damaged.
fn damaged(valley: Int, value: Str, edit rng: Rng) -> Text {
  bad = junk[rng.below(junk.size)]
  match rng.below(8) {
    0 => bad
    1 => ["null", "[]", "[{valley}]", "[{valley},{value},1]", "[{valley},null]"][rng.below(5)]
    2 => "[\"x\",{value}]"
    3 => "[{valley},\{\"valley\":{valley},\"climates\":{bad},\"move\":1}]"
    else => "[{valley},{bad}]"
  }
}

test "whichever entries are damaged, and however, just the others show and stay saved" {
  set_time_limit(120s)
  var rng = random.new(each(0..6)), records = Records {}, games = KeptGames {}
  var record_entries = List<Text>(), game_entries = List<Text>(), listed = List<Text>()
  for level in levels[1..] {
    (valley, best) = (level.id, 1 + rng.below(20))
    if rng.chance(0.5) {
      records.best[valley] = best
      record_entries.push("[{valley},{best}]")
    } else {
      record_entries.push(damaged(valley, "{best}", edit rng))
    }

    game = Bookmark { valley, climates: climates_of("W"), move_number: 1 + rng.below(9) }
    if rng.chance(0.5) {
      games.latest[valley] = game
      game_entries.push("[{valley},{json.encode(game)}]")
      listed.push("{valley}. {level.title}: 1 used")
    } else {
      game_entries.push(damaged(valley, json.encode(game), edit rng))
    }
  }

  tab = open_with_saves(
    records: "\{\"best\":[{record_entries.join(",")}]}",
    games: "\{\"latest\":[{game_entries.join(",")}]}",
  )
  expect unfinished_in(tab) == listed
  tab.click("Valleys")
  expect tab.texts(css(".record small")) == levels.map(level => {
    records.best.get(level.id).map(it => "Best {it}, par {level.par}") else "Par {level.par}"
  })

  tab.click("Close")
  play_centuries(tab, "SSW")
  records.best[1] = 3
  expect records_saved_in(tab) == records
  saved = games_saved_in(tab)
  for level in levels[1..] { expect saved.game_in(level.id) == games.game_in(level.id) }
}

test "a kept game whose count can't go any higher is damaged, and its valley can still be played" {
  field = each("move", "turn")
  entry = `{"valley":1,"climates":["warm"],"` + field + `":9223372036854775807}`
  tab = open_with_saves(games: "\{\"latest\":[[1,{entry}]]}")
  tab.reload()
  for key in ["1", "1"] { tab.press(key) }
  expect unfinished_in(tab) == ["1. The First Ride: 2 used"]
}
