import json
import random { Rng }
import test_tabs { BrowserTab, css }
import ./campaign { levels }
import ./model { model_after }
import ./playing { earned_in, open_game, open_with_saves, play_centuries, record_in, screen_in }
import ./session { Move, Session, make_in }

with test_tabs

test "a reload comes back to the same century, which can still be undone" {
  tab = playing.open_valley("Turned Aside")
  play_centuries(tab, "SW")
  tab.reload()
  expect tab.texts(css("h2")) == ["Turned Aside"] and tab.texts(css(".tally")) == ["2 used, par 5"]
  tab.click("Undo")
  expect tab.texts(css(".ledger dd")) == ["8", "+2", "−0", "10"]
}

test "a valley keeps its best result" {
  tab = open_game()
  for (centuries, record, stars) in [
    ("WWSSS", "Best 5, par 3", 2), ("SSW", "Best 3, par 3", 3), ("WWSSS", "Best 3, par 3", 3),
  ] {
    play_centuries(tab, centuries)
    tab.reload()
    tab.click("Valleys")
    expect tab.texts(css("#record-1 small")) == [record]
    expect tab.texts(css(".earned-stars")) == ["{stars} of 36 stars"]
    expect tab.count(css("#record-1 .earned")) == stars and tab.count(css("#record-2 .earned")) == 0
    tab.click("The First Ride")
  }
}

test "choosing the valley that's half played leaves it as it is, and another starts afresh" {
  tab = open_game()
  tab.click("Snowy century")
  tab.click("Valleys")
  tab.press("1")
  tab.click("The First Ride")
  expect tab.texts(css(".tally")) == ["1 used, par 3"]
  tab.click("Valleys")
  tab.click("The Trident")
  expect tab.texts(css(".tally")) == ["0 used, par 10"] and tab.is_disabled("Undo")
}

test "two tabs each add their own record, and keep their own game" {
  first = open_game()
  second = playing.open_valley("The Conveyor")
  play_centuries(first, "SS")
  play_centuries(second, "SSWMW")
  play_centuries(first, "W")
  expect earned_in(second) == "6 of 36 stars"
  expect first.texts(css("h2")) == ["The First Ride"]
}

test "a reload comes back to its own tab's game, whatever another tab has played since" {
  first = playing.open_valley("The Trident")
  play_centuries(first, "SMWM")
  _ = playing.open_valley("The Conveyor")
  first.reload()
  expect first.texts(css("h2")) == ["The Trident"]
  expect first.texts(css(".tally")) == ["4 used, par 10"]
}

test "a win whose record wasn't saved gets it when the game is opened again" {
  tab = open_with_saves(shared_bookmark: `{"valley":1,"climates":["snowy","snowy","warm"]}`)
  expect tab.is_visible("Found, after 3 centuries")
  tab.click("Next valley")
  expect record_in(tab, 1) == "Best 3, par 3"
}

test "however a win comes onto the screen, it's in the records" {
  (away, back) = each(("z", "3"), ("z", "y"), ("r", "z"), ("", "reload"), ("", "new tab"))
  tab = playing.open_valley("The Bulldozer")
  play_centuries(tab, "SSSWW")
  if away != "" { tab.press(away) }
  tab.store(:local, "glacier.records", `{"best":[[1,4]]}`)
  match back {
    "reload" => tab.reload()
    "new tab" => _ = open_game()
    else => tab.press(back)
  }

  expect tab.stored(:local, "glacier.records") == `{"best":[[1,4],[3,5]]}`
}

test "a win that found the storage full is still there after the next valley and a reload" {
  tab = open_game()
  tab.set_storage_full(true)
  play_centuries(tab, "SSW")
  tab.set_storage_full(false)
  tab.click("Next valley")
  tab.reload()
  expect record_in(tab, 1) == "Best 3, par 3"
}

test "once there's room, any move saves all that the page shows, and keeps another tab's record" {
  tab = open_game()
  tab.set_storage_full(true)
  play_centuries(tab, "SSW")
  tab.click("Next valley")
  play_centuries(tab, "SS")
  tab.press("z")
  tab.set_storage_full(false)
  had_other = each(false, true)
  if had_other { tab.store(:local, "glacier.records", `{"best":[[4,5]]}`) }
  tab.press(each("1", "z", "y", "r"))

  later = open_game()
  expect screen_in(later) == screen_in(tab)
  expect record_in(later, 1) == "Best 3, par 3"
  later.click("Valleys")
  expect later.count(css("#record-4 .earned")) == (if had_other { 3 } else { 0 })
}

test "a damaged save opens the first valley" {
  saved = each("\{", `{"valley":-4}`, `{"valley":2,"climates":["hot"]}`)
  expect open_with_saves(shared_bookmark: saved).texts(css("h2")) == ["The First Ride"]
}

test "a ridge changes the heights in the notebook, and the route that's marked" {
  tab = playing.open_valley("Turned Aside")
  expect tab.texts(css(".routes .taken span")) == ["Alder Arm"]
  play_centuries(tab, "MM")
  expect tab.texts(css(".routes b")) == ["25 m", "30 m"]
  expect tab.texts(css(".routes small")) == ["10 + 20 of ridge"]
  expect tab.texts(css(".routes .taken span")) == ["Larch Arm"]
}

// Chance alone would seldom win, so now and then it plays a slow win or a quick one.
fn random_moves(seed: Int) -> List<Move> {
  (snowy, mild, warm) = (Move.century(:snowy), Move.century(:mild), Move.century(:warm))
  phrases: List<List<Move>> = [
    [snowy],
    [mild],
    [warm],
    [:undo],
    [:undo, :undo],
    [:redo],
    [:start_over],
    [:reload],
    [:start_over, warm, warm, snowy, snowy, snowy],
    [:start_over, snowy, snowy, warm],
  ]
  var rng = random.new(seed)
  List.filled_by(24, _ => rng.below(phrases.size)).flat_map(choice => phrases[choice])
}

test "random keys and reloads leave the page and its saves where a model has them" {
  set_time_limit(120s)
  tab = open_game()
  var session = Session {}, is_won = false, best: Int? = none
  for move in random_moves(each(0..6)) {
    make_in(tab, move)
    session.make(move, is_won)
    model = model_after(levels[0], session.climates)
    used = session.climates.size
    is_won = model.is_won([16])
    if is_won { best = min(used, best else used) }

    units = model.ice().count(is_icy => is_icy)
    expect tab.texts(css(".tally")) == ["{used} used, par 3"]
    expect tab.texts(css(".ledger dd")) == ["6", "+{model.snowfall}", "−{model.melt}", "{units}"]
    expect tab.count(css(".rocks .delivered")) == Int(is_won)
    expect tab.is_disabled("Undo") == session.behind.is_empty()
    expect tab.is_disabled("Redo") == session.ahead.is_empty()
    saved = json.decode<Bookmark>(tab.stored(:local, "glacier.bookmark") else "\{}")
    expect saved.valley == 1 and saved.climates == session.climates
    expect tab.stored(:local, "glacier.records") == best.map(it => "\{\"best\":[[1,{it}]]}")
  }

  expect best is not none
}

fn move_at_random(tab: BrowserTab, edit rng: Rng) {
  if rng.chance(0.3) {
    tab.click("Valleys")
    tab.click(levels[rng.below(levels.size)].title)
  } else {
    tab.press(["1", "2", "3", "z"][rng.below(4)])
  }
}

test "only a move in a tab changes its game, and a new tab takes up the game that was last moved" {
  set_time_limit(120s)
  var rng = random.new(each(0..4)), tabs: List<BrowserTab> = [open_game()]
  var games: List<List<Text>> = [screen_in(tabs[0])], latest = screen_in(tabs[0])
  for _ in 0..30 {
    number = rng.below(tabs.size)
    tab = copy tabs[number]
    match rng.below(5) {
      0 if tabs.size < 3 => {
        tabs.push(open_game())
        games.push(latest)
      }
      0 | 1 => tab.reload()
      else => {
        move_at_random(tab, edit rng)
        if screen_in(tab) != games[number] { latest = screen_in(tab) }
        games[number] = screen_in(tab)
      }
    }

    expect tabs.map(screen_in) == games
  }
}
