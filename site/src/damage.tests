// Saves in which some of the entries are damaged.
import json
import random { Rng }
import test_tabs { css }
import ./campaign { levels }
import ./journal { Bookmark, KeptGames, Records }
import ./playing {
  climates_of, games_saved_in, open_with_saves, play_centuries, records_saved_in, unfinished_in,
}

with test_tabs

// None of these is a record, a game, a whole entry or a list of centuries.
const junk = [
  `"x"`,
  `true`,
  `0`,
  `-5`,
  `2.5`,
  `1e99`,
  `99999999999999999999`,
  `["x"]`,
  `[[[1]]]`,
  `"\ud800"`,
  `{"move":1,"move":"x"}`,
]

// An entry is `[valley, value]`, and any part of that can be damaged.
fn damaged(valley: Int, value: Str, edit rng: Rng) -> Text {
  bad = junk[rng.below(junk.size)]
  match rng.below(8) {
    0 => bad
    1 => ["null", "[]", "[{valley}]", "[{valley},{value},1]", "[{valley},null]"][rng.below(5)]
    2 => "[\"x\",{value}]"
    3 => "[{valley},\{\"valley\":{valley},\"climates\":{bad},\"move\":1}]"
    else => "[{valley},{bad}]"
  }
}

test "whichever entries are damaged, and however, just the others show and stay saved" {
  set_time_limit(120s)
  var rng = random.new(each(0..6)), records = Records {}, games = KeptGames {}
  var record_entries = List<Text>(), game_entries = List<Text>(), listed = List<Text>()
  for level in levels[1..] {
    (valley, best) = (level.id, 1 + rng.below(20))
    if rng.chance(0.5) {
      records.best[valley] = best
      record_entries.push("[{valley},{best}]")
    } else {
      record_entries.push(damaged(valley, "{best}", edit rng))
    }

    game = Bookmark { valley, climates: climates_of("W"), move: 1 + rng.below(9) }
    if rng.chance(0.5) {
      games.latest[valley] = game
      game_entries.push("[{valley},{json.encode(game)}]")
      listed.push("{valley}. {level.title}: 1 used")
    } else {
      game_entries.push(damaged(valley, json.encode(game), edit rng))
    }
  }

  tab = open_with_saves(
    records: "\{\"best\":[{record_entries.join(",")}]}",
    games: "\{\"latest\":[{game_entries.join(",")}]}",
  )
  expect unfinished_in(tab) == listed
  tab.click("Valleys")
  expect tab.texts(css(".record small")) == levels.map(level => {
    records.best.get(level.id).map(it => "Best {it}, par {level.par}") else "Par {level.par}"
  })

  tab.click("Close")
  play_centuries(tab, "SSW")
  records.best[1] = 3
  expect records_saved_in(tab) == records
  saved = games_saved_in(tab)
  for level in levels[1..] { expect saved.game_in(level.id) == games.game_in(level.id) }
}

test "a kept game whose count can't go any higher is damaged, and its valley can still be played" {
  field = each("move", "turn")
  entry = `{"valley":1,"climates":["warm"],"` + field + `":9223372036854775807}`
  tab = open_with_saves(games: "\{\"latest\":[[1,{entry}]]}")
  tab.reload()
  for key in ["1", "1"] { tab.press(key) }
  expect unfinished_in(tab) == ["1. The First Ride: 2 used"]
}
