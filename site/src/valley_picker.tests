import test_tabs { css }
import ./playing { open_game, play_centuries, tally_in }

with test_tabs

test "a made-up valley that's solved can be played again, for more stars" {
  tab = open_game()
  tab.click("Valleys")
  tab.click("Explore valley 13")
  play_centuries(tab, "SSMSMMSMMMW")
  tab.click("Next valley")
  tab.click("Valleys")
  expect tab.is_visible("13. The Lonely Wilds") and tab.count(css("#record-13 .earned")) == 1
  expect tab.texts(css("#record-13 small")) == ["Best 11, par 8"]
  tab.click("The Lonely Wilds")
  expect tally_in(tab) == "0 used, par 8"
  play_centuries(tab, "SSMSMMSW")
  tab.click("Valleys")
  expect tab.count(css("#record-13 .earned")) == 3
  expect tab.texts(css("#record-13 small")) == ["Best 8, par 8"]
  expect tab.is_visible("Explore valley 14")
  expect tab.texts(css(".earned-stars")) == ["0 of 36 stars"]
}
