import test_tabs { css }
import ./playing { open_game, play_centuries }

with test_tabs

test "the notebook follows the rock, the centuries and the ice" {
  tab = open_game()
  expect tab.texts(css(".rocks small")) == ["Riding the ice"]
  expect tab.texts(css(".ledger dd")) == ["6", "+0", "−0", "6"]
  expect tab.count(css(".timeline .unused")) == 3

  // The granite starts one step behind the snout, so the warm century sets it down.
  play_centuries(tab, "SWMW")
  expect tab.texts(css(".rocks small")) == ["Lying in the valley"]
  expect tab.texts(css(".ledger dd")) == ["6", "+3", "−5", "4"]
  expect tab.texts(css(".tally")) == ["4 used, par 3"]
  expect tab.count(css(".timeline .warm")) == 2 and tab.count(css(".timeline .unused")) == 0
}

test "the map is described in words" {
  tab = open_game()
  play_centuries(tab, "S")
  expect tab.attribute(css("#scene"), "aria-label") == some(
    "A map of the valley. High Dale has 7 steps, 7 of them under ice, and leads to Larch Arm and "
      + "Alder Arm. Larch Arm has 8 steps, 0 of them under ice, and ends in a lake. Alder Arm has "
      + "8 steps, 1 of them under ice, and ends in a lake. Granite rides at High Dale 7, and its "
      + "meadow is at Alder Arm 2."
  )
}

test "the keys play too" {
  tab = open_game()
  for key in ["1", "2", "3", "z", "z", "y"] { tab.press(key) }
  expect tab.texts(css(".ledger dd")) == ["6", "+3", "−1", "8"]
  tab.press("r")
  expect tab.texts(css(".tally")) == ["0 used, par 3"]
}
