import test_tabs { css }
import ./playing { description_in, open_game, open_valley, play_centuries, tally_in }

with test_tabs

test "the notebook follows the rock, the centuries and the ice" {
  tab = open_game()
  expect tab.texts(css(".rocks small")) == ["Riding the ice"]
  expect tab.texts(css(".ledger dd")) == ["6", "+0", "−0", "6"]
  expect tab.count(css(".timeline .unused")) == 3

  // The granite starts one step behind the snout, so the warm century sets it down.
  play_centuries(tab, "SWMW")
  expect tab.texts(css(".rocks small")) == ["Lying in the valley"]
  expect tab.texts(css(".ledger dd")) == ["6", "+3", "−5", "4"]
  expect tally_in(tab) == "4 used, par 3"
  expect tab.count(css(".timeline .warm")) == 2 and tab.count(css(".timeline .unused")) == 0
}

test "the map is described in words" {
  tab = open_game()
  play_centuries(tab, "S")
  expect description_in(tab)
    == "A map of the valley. High Dale has 7 steps, 7 of them under ice, and leads to Larch Arm and "
      + "Alder Arm. Larch Arm has 8 steps, 0 of them under ice, and ends in a lake. Alder Arm has "
      + "8 steps, 1 of them under ice, and ends in a lake. Granite rides at High Dale 7, and its "
      + "meadow is at Alder Arm 2."
}

test "a ridge changes the heights in the notebook, and the route that's marked" {
  tab = open_valley("Turned Aside")
  expect tab.texts(css(".routes .taken span")) == ["Alder Arm"]
  play_centuries(tab, "MM")
  expect tab.texts(css(".routes b")) == ["25 m", "30 m"]
  expect tab.texts(css(".routes small")) == ["10 + 20 of ridge"]
  expect tab.texts(css(".routes .taken span")) == ["Larch Arm"]
}

test "the notebook says how a rock was stranded" {
  (title, centuries, words) =
    each(("The First Ride", "SSSSS", "In a lake"), ("The Conveyor", "MMMM", "Stuck in a ridge"))
  tab = open_valley(title)
  play_centuries(tab, centuries)
  expect tab.texts(css(".rocks .stranded small")).first() == words
}
