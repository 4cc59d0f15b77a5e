// Saves that an earlier build wrote.
import test_tabs
import ../playing {
  game_in, open_game, open_with_saves, pick_valley, record_in, tally_in, timeline_in, unfinished_in,
}

with test_tabs

const old_trident = `{"valley":12,"climates":["snowy","mild","warm","mild"]}`

test "the game in an old save becomes its valley's kept game" {
  tab = open_with_saves(records: `{"best":[[1,3]]}`, shared_bookmark: old_trident)
  pick_valley(tab, "The First Ride")
  tab.reload()
  expect record_in(tab, 1) == "Best 3, par 3"
  pick_valley(tab, "The Trident")
  expect tally_in(tab) == "4 used, par 10"
}

test "a new tab shows the unfinished game, whatever an old save's bookmark has in its valley" {
  shared = each(
    `{"valley":12}`,
    `{"valley":12,"climates":["warm"],"move":2}`,
    `{"valley":12,"climates":["warm"],"is_borrowed":true}`,
  )
  games = `{"latest":[[12,{"valley":12,"climates":["snowy","mild"],"move":2}]]}`
  tab = open_with_saves(games: games, shared_bookmark: shared)
  expect timeline_in(tab) == "SM, now" and tally_in(tab) == "2 used, par 10"
}

test "if an old save has only a link's game, a new tab opens its valley fresh" {
  tab = open_with_saves(shared_bookmark: `{"valley":12,"climates":["warm"],"is_borrowed":true}`)
  expect game_in(tab) == "The Trident: , now" and tally_in(tab) == "0 used, par 10"
  expect unfinished_in(tab) == []
}

test "an old save's two bookmarks are both kept, and in one valley the last moved counts" {
  (shared, games) = each(
    (`{"valley":2,"climates":["snowy"]}`, "2. The Conveyor: 1 used; 12. The Trident: 4 used"),
    (`{"valley":12,"climates":["snowy"]}`, "12. The Trident: 1 used"),
    (`{"valley":12,"climates":[]}`, "12. The Trident: 4 used"),
    (`{"valley":1,"climates":["snowy","snowy","warm"]}`, "12. The Trident: 4 used"),
  )
  tab = open_with_saves(shared_bookmark: shared, tab_bookmark: old_trident)
  expect tally_in(tab) == "4 used, par 10"
  pick_valley(tab, "The Bulldozer")
  expect unfinished_in(open_game()).join("; ") == games
}

test "a link doesn't cost an old save its game, or a win its record" {
  tab = open_with_saves(
    shared_bookmark: `{"valley":12,"climates":["snowy","mild","warm"]}`,
    tab_bookmark: `{"valley":1,"climates":["snowy","snowy","warm"]}`,
    address: "/?valley=12&run=W",
  )
  tab.reload()
  expect game_in(tab) == "The Trident: W, now" and record_in(tab, 1) == "Best 3, par 3"
  expect unfinished_in(tab) == ["12. The Trident: 3 used"]
}
