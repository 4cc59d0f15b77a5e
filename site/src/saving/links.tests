// When a link's game is kept, and when it earns a record.
import test_tabs
import ../playing {
  century_numbered, earned_in, game_in, hint_in, open_game, open_valley, open_with_saves,
  pick_valley, play_centuries, record_in, tally_in, timeline_in, unfinished_in,
}

with test_tabs

test "a reload shows a link's game and all that's been done since, and a new tab only what's kept" {
  tab = open_game(address: "/?valley=12&run=SM")
  tab.reload()
  expect game_in(tab) == "The Trident: SM, now" and tab.address() == "/?valley=12&run=SM"
  expect game_in(open_game()) == "The First Ride: , now"
  (step, game, in_new_tab) = each(
    ("3", "The Trident: SMW, now", "The Trident: SMW, now"),
    ("z", "The Trident: S, now", "The First Ride: , now"),
    ("r", "The Trident: , now", "The First Ride: , now"),
    ("pick", "The Conveyor: , now", "The Conveyor: , now"),
  )
  if step == "pick" { pick_valley(tab, "The Conveyor") } else { tab.press(step) }
  tab.reload()
  expect game_in(tab) == game and tab.address() == "/" and game_in(open_game()) == in_new_tab
}

test "until a move, a link changes no kept game and no record, however it comes back" {
  set_time_limit(120s)
  tab = open_game()
  has_played = each(false, true)
  if has_played {
    play_centuries(tab, "WWSSS")
    tab.press("r")
    play_centuries(tab, "MMW")
  }

  tab.visit("/?valley=1&run={each("S", "SSW")}")
  for key in ["home", "1", "h", "y", "end"] { tab.press(key) }
  tab.reload()
  tab.visit("/")
  for other in [open_game(), tab] {
    expect record_in(other, 1) == (if has_played { "Best 5, par 3" } else { "Par 3" })
    pick_valley(other, "The First Ride")
    expect timeline_in(other) == (if has_played { "MMW, now" } else { ", now" })
  }
}

test "Undo and Redo neither keep a link's game nor earn a record, but a century keeps it" {
  tab = open_game(address: "/?valley=12&run=SMWMSWMSSS")
  for button in ["Undo", "Redo", "Undo"] { tab.click(button) }
  expect record_in(tab, 12) == "Par 10" and unfinished_in(tab) == []
  tab.visit("/?valley=500&run=SW")
  play_centuries(tab, "M")
  expect unfinished_in(tab) == ["500. The Bright Fells: 3 used"]
  expect game_in(open_game()) == "The Bright Fells: SWM, now"
}

test "a century keeps a link's game, in every tab, only once the player's own is over" {
  first = open_valley("The Trident")
  play_centuries(first, "WWWW")
  second = open_game(address: "/?valley=12&run=SM")
  play_centuries(first, "W")
  expect unfinished_in(second) == ["12. The Trident: 5 used"]
  play_centuries(second, "W")
  expect unfinished_in(first) == ["12. The Trident: 5 used"]
  first.click("Start over")
  second.click("Undo")
  expect unfinished_in(first) == []
  play_centuries(second, "M")
  first.reload()
  expect timeline_in(first) == ", now"
  pick_valley(first, "The Trident")
  expect timeline_in(first) == "SMM, now"
}

test "a link's game leaves an unfinished game alone, through moves and reloads" {
  set_time_limit(120s)
  tab = open_valley("The Trident")
  play_centuries(tab, "SMWMSWMS")
  tab.visit("/?valley=12&run=WWW")
  tab.click("Undo")
  play_centuries(tab, "S")
  tab.reload()
  expect game_in(tab) == "The Trident: WWS, now" and tally_in(tab) == "3 used, par 10"
  tab.click("Start over")
  play_centuries(tab, "M")
  expect unfinished_in(tab) == ["12. The Trident: 8 used"]
  pick_valley(tab, "The Trident")
  expect timeline_in(tab) == "SMWMSWMS, now"
  play_centuries(tab, "SS")
  expect tab.is_visible("Found, after 10 centuries")
}

test "a link's game that's edited into a win earns a record, though it isn't kept" {
  tab = open_valley("The Trident")
  play_centuries(tab, "SMW")
  tab.visit("/?valley=12&run=SSWMSWMSSS")
  tab.click(century_numbered(2))
  play_centuries(tab, "M")
  expect tab.is_visible("Found, after 10 centuries") and record_in(tab, 12) == "Best 10, par 10"
  expect unfinished_in(tab) == ["12. The Trident: 3 used"]
  pick_valley(tab, "The Trident")
  expect timeline_in(tab) == "SMW, now"
}

test "choosing the valley takes up the player's game, even if the link's has the same centuries" {
  tab = open_game()
  play_centuries(tab, "SS")
  tab.visit("/?valley=1&run=SSW")
  tab.click("Undo")
  pick_valley(tab, "The First Ride")
  expect timeline_in(tab) == "SS, now" and tab.is_disabled("Redo")
  play_centuries(tab, "M")
  expect unfinished_in(tab) == ["1. The First Ride: 3 used"]
}

test "Next valley from a link's win takes up the player's game, and earns no record" {
  tab = open_valley("The Conveyor")
  play_centuries(tab, "SS")
  tab.visit("/?valley=1&run=SSW")
  tab.click("Next valley")
  expect game_in(tab) == "The Conveyor: SS, now" and tab.address() == "/"
  expect earned_in(tab) == "0 of 36 stars"
  expect hint_in(tab) == "Try a warm century. From here it takes 3 in all."
}

test "a link's win in a tab's bookmark earns a record only if it was tried, and is never kept" {
  (is_tried, record) = each(("true", "Best 3, par 3"), ("false", "Par 3"))
  tab = open_with_saves(
    games: `{"latest":[[1,{"valley":1,"climates":["mild"],"move":1,`
      + `"is_borrowed":false,"is_tried":false,"turn":1}]]}`,
    tab_bookmark: `{"valley":1,"climates":["snowy","snowy","warm"],"move":0,`
      + `"is_borrowed":true,"is_tried":`
      + is_tried
      + `,"turn":0}`,
  )
  expect tab.is_visible("Found, after 3 centuries") and record_in(tab, 1) == record
  expect unfinished_in(tab) == ["1. The First Ride: 1 used"]
  pick_valley(tab, "The First Ride")
  expect timeline_in(tab) == "M, now"
}
