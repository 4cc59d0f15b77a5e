// Opening a link on the page.
import random { Rng }
import test_tabs { css }
import ./campaign { level_numbered }
import ./description { describe }
import ./game { Game }
import ./link { request_in }
import ./playing {
  century_numbered, description_in, game_in, hint_in, losing_saves, message_in, open_game,
  open_valley, open_with_saves, pick_valley, play_centuries, record_in, tally_in, timeline_in,
  unfinished_in,
}

with test_tabs

const bad_link = "That link isn't a game."

test "a friend's lost game can be given a hint, and mended for a record" {
  tab = open_game(address: "/?valley=12&run=SSWMSWMSSS")
  expect game_in(tab) == "The Trident: SSWMSWMSSS, now" and tally_in(tab) == "10 used, par 10"
  expect hint_in(tab) == "There's no way from here. Change century 2."
  tab.click(century_numbered(2))
  play_centuries(tab, "M")
  expect tab.is_visible("Found, after 10 centuries") and record_in(tab, 12) == "Best 10, par 10"
}

test "a link opens a valley that the picker doesn't offer, which is kept once it's played" {
  tab = open_game(address: "/?from=mail&run=sw&valley=500")
  expect game_in(tab) == "The Bright Fells: SW, now" and tally_in(tab) == "2 used, par 7"
  expect description_in(tab).contains("Porphyry rides at The Neck 1,") and unfinished_in(tab) == []
  play_centuries(tab, "M")
  expect unfinished_in(tab) == ["500. The Bright Fells: 3 used"]
  for _ in 0..2 { tab.click("Undo") }
  expect timeline_in(tab) == "S, now"
}

test "a link with an empty run opens its valley fresh, even over a game that's kept there" {
  tab = open_game(address: "/?valley=1000000&run=")
  expect game_in(tab) == "The Windy Corries: , now" and tally_in(tab) == "0 used, par 8"
  play_centuries(tab, "M")
  tab.visit("/?valley=1000000")
  expect tally_in(tab) == "0 used, par 8"
  expect unfinished_in(tab) == ["1000000. The Windy Corries: 1 used"]
}

test "a link of 1,000 centuries opens, and Undo goes back through them" {
  set_time_limit(120s)
  tab = open_game(address: "/?valley=2&run={"W".repeat(1000)}")
  expect tab.texts(css("h2")) == ["The Conveyor"] and tally_in(tab) == "1000 used, par 5"
  tab.press("z")
  expect tally_in(tab) == "999 used, par 5"
}

test "a link's centuries stop at its first win" {
  tab = open_game(address: "/?valley=1&run=SSWSS")
  expect game_in(tab) == "The First Ride: SSW, now" and tab.is_visible("Found, after 3 centuries")
}

test "a mangled link opens the first valley, and says so until a century is played" {
  set_time_limit(120s)
  query = each(
    "valley=0",
    "valley=1000001",
    "valley=-3",
    "valley=two",
    "valley=99999999999999999999",
    "run=SS",
    "valley=2&run=SXW",
    "valley=2&run=%E0",
    "valley=2&run={"W".repeat(1001)}",
    "valley=%&%=%#%E0",
  )
  tab = open_game(address: "/?{query}")
  expect game_in(tab) == "The First Ride: , now" and message_in(tab) == bad_link
  play_centuries(tab, "S")
  expect message_in(tab) == ""
  tab.reload()
  expect game_in(tab) == "The First Ride: S, now" and message_in(tab) == ""
}

test "a mangled link comes back to the player's own game, and its message goes at a look" {
  tab = open_valley("The Trident")
  play_centuries(tab, "SM")
  tab.visit("/?valley=2&run=SXW")
  expect game_in(tab) == "The Trident: SM, now" and message_in(tab) == bad_link
  tab.press("left")
  expect message_in(tab) == ""
}

test "an address that isn't meant as a link brings no message, and is left as it is" {
  tab = open_game(address: "/?from=mail")
  expect game_in(tab) == "The First Ride: , now" and message_in(tab) == ""
  play_centuries(tab, "S")
  expect tab.address() == "/?from=mail"
}

test "a reload shows a link's game and all that's been done since, and a new tab only what's kept" {
  tab = open_game(address: "/?valley=12&run=SM")
  tab.reload()
  expect game_in(tab) == "The Trident: SM, now" and tab.address() == "/?valley=12&run=SM"
  expect game_in(open_game()) == "The First Ride: , now"
  (step, game, in_new_tab) = each(
    ("3", "The Trident: SMW, now", "The Trident: SMW, now"),
    ("z", "The Trident: S, now", "The First Ride: , now"),
    ("r", "The Trident: , now", "The First Ride: , now"),
    ("pick", "The Conveyor: , now", "The Conveyor: , now"),
  )
  if step == "pick" { pick_valley(tab, "The Conveyor") } else { tab.press(step) }
  tab.reload()
  expect game_in(tab) == game and tab.address() == "/" and game_in(open_game()) == in_new_tab
}

test "until a move, a link changes no kept game and no record, however it comes back" {
  set_time_limit(120s)
  tab = open_game()
  has_played = each(false, true)
  if has_played {
    play_centuries(tab, "WWSSS")
    tab.press("r")
    play_centuries(tab, "MMW")
  }

  tab.visit("/?valley=1&run={each("S", "SSW")}")
  for key in ["home", "1", "h", "y", "end"] { tab.press(key) }
  tab.reload()
  tab.visit("/")
  for other in [open_game(), tab] {
    expect record_in(other, 1) == (if has_played { "Best 5, par 3" } else { "Par 3" })
    pick_valley(other, "The First Ride")
    expect timeline_in(other) == (if has_played { "MMW, now" } else { ", now" })
  }
}

test "a century keeps a link's game, in every tab, only once the player's own is over" {
  first = open_valley("The Trident")
  play_centuries(first, "WWWW")
  second = open_game(address: "/?valley=12&run=SM")
  play_centuries(first, "W")
  expect unfinished_in(second) == ["12. The Trident: 5 used"]
  play_centuries(second, "W")
  expect unfinished_in(first) == ["12. The Trident: 5 used"]
  first.click("Start over")
  second.click("Undo")
  expect unfinished_in(first) == []
  play_centuries(second, "M")
  first.reload()
  expect timeline_in(first) == ", now"
  pick_valley(first, "The Trident")
  expect timeline_in(first) == "SMM, now"
}

test "choosing the valley takes up the player's game, even if the link's has the same centuries" {
  tab = open_game()
  play_centuries(tab, "SS")
  tab.visit("/?valley=1&run=SSW")
  tab.click("Undo")
  pick_valley(tab, "The First Ride")
  expect timeline_in(tab) == "SS, now" and tab.is_disabled("Redo")
  play_centuries(tab, "M")
  expect unfinished_in(tab) == ["1. The First Ride: 3 used"]
}

test "a link's game leaves an unfinished game alone, through moves and reloads" {
  set_time_limit(120s)
  tab = open_valley("The Trident")
  play_centuries(tab, "SMWMSWMS")
  tab.visit("/?valley=12&run=WWW")
  tab.click("Undo")
  play_centuries(tab, "S")
  tab.reload()
  expect game_in(tab) == "The Trident: WWS, now" and tally_in(tab) == "3 used, par 10"
  tab.click("Start over")
  play_centuries(tab, "M")
  expect unfinished_in(tab) == ["12. The Trident: 8 used"]
  pick_valley(tab, "The Trident")
  expect timeline_in(tab) == "SMWMSWMS, now"
  play_centuries(tab, "SS")
  expect tab.is_visible("Found, after 10 centuries")
}

test "a link's game that's edited into a win earns a record, though it isn't kept" {
  tab = open_valley("The Trident")
  play_centuries(tab, "SMW")
  tab.visit("/?valley=12&run=SSWMSWMSSS")
  tab.click(century_numbered(2))
  play_centuries(tab, "M")
  expect tab.is_visible("Found, after 10 centuries") and record_in(tab, 12) == "Best 10, par 10"
  expect unfinished_in(tab) == ["12. The Trident: 3 used"]
  pick_valley(tab, "The Trident")
  expect timeline_in(tab) == "SMW, now"
}

test "Undo and Redo neither keep a link's game nor earn a record, but a century keeps it" {
  tab = open_game(address: "/?valley=12&run=SMWMSWMSSS")
  for button in ["Undo", "Redo", "Undo"] { tab.click(button) }
  expect record_in(tab, 12) == "Par 10" and unfinished_in(tab) == []
  tab.visit("/?valley=500&run=SW")
  play_centuries(tab, "M")
  expect unfinished_in(tab) == ["500. The Bright Fells: 3 used"]
  expect game_in(open_game()) == "The Bright Fells: SWM, now"
}

test "Back from a link shows the game that was left, as does a reload, and Forward the link's" {
  set_time_limit(120s)
  tab = open_valley("The Trident")
  play_centuries(tab, "SMWMSWMS")
  tab.visit("/?valley=12&run=WWW")
  tab.back()
  expect game_in(tab) == "The Trident: SMWMSWMS, now"
  tab.reload()
  expect game_in(tab) == "The Trident: SMWMSWMS, now"
  tab.forward()
  expect game_in(tab) == "The Trident: WWW, now"
  tab.close()
  later = open_game()
  expect game_in(later) == "The Trident: SMWMSWMS, now" and tally_in(later) == "8 used, par 10"
}

test "a link leaves alone a game that reached only its tab's storage" {
  set_time_limit(120s)
  tab = open_valley("The Trident")
  losing_saves(tab, ["glacier.games", "glacier.bookmark"], () => {
    tab.visit("/?valley=12&run=WWW")
    tab.click("Undo")
    tab.back()
    play_centuries(tab, "SMW")
  })

  tab.forward()
  if each(false, true) { tab.reload() }
  play_centuries(tab, "SS")
  expect timeline_in(tab) == "WWSS, now" and unfinished_in(tab) == ["12. The Trident: 3 used"]
}

test "a link doesn't cost an old save its game, or a win its record" {
  tab = open_with_saves(
    shared_bookmark: `{"valley":12,"climates":["snowy","mild","warm"]}`,
    tab_bookmark: `{"valley":1,"climates":["snowy","snowy","warm"]}`,
    address: "/?valley=12&run=W",
  )
  tab.reload()
  expect game_in(tab) == "The Trident: W, now" and record_in(tab, 1) == "Best 3, par 3"
  expect unfinished_in(tab) == ["12. The Trident: 3 used"]
}

test "a link opens with the storage full, and again after a reload" {
  tab = open_game()
  tab.set_storage_full(true)
  tab.visit("/?valley=12&run=SM")
  tab.reload()
  expect game_in(tab) == "The Trident: SM, now"
}

// A link to any valley, which more often than not has had something spliced into it.
fn random_address(edit rng: Rng) -> Text {
  run = List.filled_by(rng.below(40), _ => ["S", "M", "W", "s", "m", "w"][rng.below(6)]).join("")
  query = "valley={1 + rng.below(1_000_000)}&run={run}"
  junk = ["", "", "", "", "%", "%E0", "%00", "&", "=", "?", "#", "+", "/", "9", "é", "<b>", "&run="]
  at = rng.below(query.size + 1)
  "/?{query.first_bytes(at)}{junk[rng.below(junk.size)]}{query.bytes[at..].utf8_lossy()}"
}

test "whatever is done to a link, the page opens, with the link's game or the player's own" {
  set_time_limit(5m)
  tab = open_valley("The Trident")
  play_centuries(tab, "SM")
  var rng = random.new(each(0..3)), opened = 0, refused = 0
  for _ in 0..16 {
    address = random_address(edit rng)
    tab.visit(address)
    request = request_in(address)
    expect (address, message_in(tab) == bad_link) == (address, request is :mangled)
    if request is :game(link) {
      level = level_numbered(link.valley)
      game = Game.made_by(level.puzzle(), link.climates)
      expect tally_in(tab) == "{game.climates.size} used, par {level.par}"
      expect description_in(tab) == describe(level, game.glacier)
      opened += 1
    } else {
      expect game_in(tab) == "The Trident: SM, now"
      refused += 1
    }
  }

  expect opened > 0 and refused > 0
}
