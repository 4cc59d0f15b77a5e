import test_tabs { css }
import ./playing { message_in, open_game, play_centuries, tally_in }

with test_tabs

test "the first win goes as README.md shows it" {
  tab = open_game()
  play_centuries(tab, "SSW")
  expect tab.texts(css("#result > *")) == ["Found, after 3 centuries", "It can't be done in fewer."]
  expect tab.count(css(".triumph .earned")) == 3
  tab.click("Share")
  expect message_in(tab) == "Link copied." and tab.copied() == "https://page.test/?valley=1&run=SSW"
}

test "the keys play centuries, undo, redo and start over" {
  tab = open_game()
  for key in ["1", "2", "3", "z", "z", "y"] { tab.press(key) }
  expect tab.texts(css(".ledger dd")) == ["6", "+3", "−1", "8"]
  tab.press("r")
  expect tally_in(tab) == "0 used, par 3"
}

test "the keys still work after the button that had the focus is disabled" {
  tab = open_game()
  tab.click("Snowy century")
  tab.click("Undo")
  tab.press("3")
  expect tab.texts(css(".ledger dd")) == ["6", "+0", "−2", "4"] and tab.is_disabled("Redo")
}

test "nothing breaks under random clicks" {
  set_time_limit(5m)
  open_game().run_random_steps(60)
}
