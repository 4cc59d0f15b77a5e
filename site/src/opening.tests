// Opening a link on the page.
import random { Rng }
import test_tabs { css }
import ./campaign { level_numbered }
import ./description { describe }
import ./game { Game }
import ./link { request_in }
import ./playing {
  century_numbered, description_in, game_in, hint_in, message_in, open_game, open_valley,
  play_centuries, record_in, tally_in, timeline_in, unfinished_in,
}

with test_tabs

const bad_link = "That link isn't a game."

test "a friend's lost game can be given a hint, and mended for a record" {
  tab = open_game(address: "/?valley=12&run=SSWMSWMSSS")
  expect game_in(tab) == "The Trident: SSWMSWMSSS, now" and tally_in(tab) == "10 used, par 10"
  expect hint_in(tab) == "There's no way from here. Change century 2."
  tab.click(century_numbered(2))
  play_centuries(tab, "M")
  expect tab.is_visible("Found, after 10 centuries") and record_in(tab, 12) == "Best 10, par 10"
}

test "a link opens a valley that the picker doesn't offer, which is kept once it's played" {
  tab = open_game(address: "/?from=mail&run=sw&valley=500")
  expect game_in(tab) == "The Bright Fells: SW, now" and tally_in(tab) == "2 used, par 7"
  expect description_in(tab).contains("Porphyry rides at The Neck 1,") and unfinished_in(tab) == []
  play_centuries(tab, "M")
  expect unfinished_in(tab) == ["500. The Bright Fells: 3 used"]
  for _ in 0..2 { tab.click("Undo") }
  expect timeline_in(tab) == "S, now"
}

test "a link with an empty run opens its valley fresh, even over a game that's kept there" {
  tab = open_game(address: "/?valley=1000000&run=")
  expect game_in(tab) == "The Windy Corries: , now" and tally_in(tab) == "0 used, par 8"
  play_centuries(tab, "M")
  tab.visit("/?valley=1000000")
  expect tally_in(tab) == "0 used, par 8"
  expect unfinished_in(tab) == ["1000000. The Windy Corries: 1 used"]
}

test "a link of 1,000 centuries opens, and Undo goes back through them" {
  set_time_limit(120s)
  tab = open_game(address: "/?valley=2&run={"W".repeat(1000)}")
  expect tab.texts(css("h2")) == ["The Conveyor"] and tally_in(tab) == "1000 used, par 5"
  tab.press("z")
  expect tally_in(tab) == "999 used, par 5"
}

test "a link's centuries stop at its first win" {
  tab = open_game(address: "/?valley=1&run=SSWSS")
  expect game_in(tab) == "The First Ride: SSW, now" and tab.is_visible("Found, after 3 centuries")
}

test "a mangled link opens the first valley, and says so until a century is played" {
  set_time_limit(120s)
  query = each(
    "valley=0",
    "valley=1000001",
    "valley=-3",
    "valley=two",
    "valley=99999999999999999999",
    "run=SS",
    "valley=2&run=SXW",
    "valley=2&run=%E0",
    "valley=2&run={"W".repeat(1001)}",
    "valley=%&%=%#%E0",
  )
  tab = open_game(address: "/?{query}")
  expect game_in(tab) == "The First Ride: , now" and message_in(tab) == bad_link
  play_centuries(tab, "S")
  expect message_in(tab) == ""
  tab.reload()
  expect game_in(tab) == "The First Ride: S, now" and message_in(tab) == ""
}

test "a mangled link comes back to the player's own game, and its message goes at a look" {
  tab = open_valley("The Trident")
  play_centuries(tab, "SM")
  tab.visit("/?valley=2&run=SXW")
  expect game_in(tab) == "The Trident: SM, now" and message_in(tab) == bad_link
  tab.press("left")
  expect message_in(tab) == ""
}

test "an address that isn't meant as a link brings no message, and is left as it is" {
  tab = open_game(address: "/?from=mail")
  expect game_in(tab) == "The First Ride: , now" and message_in(tab) == ""
  play_centuries(tab, "S")
  expect tab.address() == "/?from=mail"
}

// A link to any valley, which more often than not has had something spliced into it.
fn random_address(edit rng: Rng) -> Text {
  run = List.filled_by(rng.below(40), _ => ["S", "M", "W", "s", "m", "w"][rng.below(6)]).join("")
  query = "valley={1 + rng.below(1_000_000)}&run={run}"
  junk = ["", "", "", "", "%", "%E0", "%00", "&", "=", "?", "#", "+", "/", "9", "é", "<b>", "&run="]
  at = rng.below(query.size + 1)
  "/?{query.first_bytes(at)}{junk[rng.below(junk.size)]}{query.bytes[at..].utf8_lossy()}"
}

test "whatever is done to a link, the page opens, with the link's game or the player's own" {
  set_time_limit(5m)
  tab = open_valley("The Trident")
  play_centuries(tab, "SM")
  var rng = random.new(each(0..3)), opened = 0, refused = 0
  for _ in 0..16 {
    address = random_address(edit rng)
    tab.visit(address)
    request = request_in(address)
    expect (address, message_in(tab) == bad_link) == (address, request is :mangled)
    if request is :game(link) {
      level = level_numbered(link.valley)
      game = Game.made_by(level.puzzle(), link.climates)
      expect tally_in(tab) == "{game.climates.size} used, par {level.par}"
      expect description_in(tab) == describe(level, game.glacier)
      opened += 1
    } else {
      expect game_in(tab) == "The Trident: SM, now"
      refused += 1
    }
  }

  expect opened > 0 and refused > 0
}
