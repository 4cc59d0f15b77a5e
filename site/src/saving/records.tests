// Each valley's record.
import test_tabs { css }
import ../playing { earned_in, open_game, open_valley, open_with_saves, play_centuries, record_in }

with test_tabs

test "a valley keeps its best result" {
  tab = open_game()
  for (centuries, record, stars) in [
    ("WWSSS", "Best 5, par 3", 2), ("SSW", "Best 3, par 3", 3), ("WWSSS", "Best 3, par 3", 3),
  ] {
    play_centuries(tab, centuries)
    tab.reload()
    tab.click("Valleys")
    expect tab.texts(css("#record-1 small")) == [record]
    expect tab.texts(css(".earned-stars")) == ["{stars} of 36 stars"]
    expect tab.count(css("#record-1 .earned")) == stars and tab.count(css("#record-2 .earned")) == 0
    tab.click("The First Ride")
  }
}

test "two tabs each add their own record, and keep their own game" {
  first = open_game()
  second = open_valley("The Conveyor")
  play_centuries(first, "SS")
  play_centuries(second, "SSWMW")
  play_centuries(first, "W")
  expect earned_in(second) == "6 of 36 stars"
  expect first.texts(css("h2")) == ["The First Ride"]
}

test "however a win comes onto the screen, it's in the records" {
  (away, back) = each(("z", "3"), ("z", "y"), ("r", "z"), ("", "reload"), ("", "new tab"))
  tab = open_valley("The Bulldozer")
  play_centuries(tab, "SSSWW")
  if away != "" { tab.press(away) }
  tab.store(:local, "glacier.records", `{"best":[[1,4]]}`)
  match back {
    "reload" => tab.reload()
    "new tab" => _ = open_game()
    else => tab.press(back)
  }

  expect tab.stored(:local, "glacier.records") == `{"best":[[1,4],[3,5]]}`
}

test "a win whose record wasn't saved gets it when the game is opened again" {
  tab = open_with_saves(shared_bookmark: `{"valley":1,"climates":["snowy","snowy","warm"]}`)
  expect tab.is_visible("Found, after 3 centuries")
  tab.click("Next valley")
  expect record_in(tab, 1) == "Best 3, par 3"
}
