import test_tabs { css }
import ./playing { open_game, tally_in }

test "the rules open over the game, which no key can play until they're closed" with test_tabs {
  tab = open_game()
  tab.click("How to play")
  expect tab.has_text(css("dialog"), "Each boulder in a ridge adds 10 m")
  expect tab.has_text(css("dialog"), "A mild century")
  tab.press("1")
  tab.press("escape")
  expect tab.count(css("dialog")) == 0 and tally_in(tab) == "0 used, par 3"
  tab.press("1")
  expect tally_in(tab) == "1 used, par 3"
}

test "the rules say how far along an arm a ridge counts" with test_tabs {
  tab = open_game()
  tab.click("How to play")
  expect tab.texts(css(".rules p")).has(
    "Each boulder in a ridge adds 10 m to its arm of the valley. "
      + "It counts only as far as that arm's next fork, meeting or lake."
  )
}

test "the rules explain the timeline, editing, trails and Share, and list the keys" with test_tabs {
  tab = open_game()
  tab.click("How to play")
  expect tab.texts(css(".rules h3"))
    == ["Boulders", "Forks", "Keys", "Looking back", "Changing a century", "Trails", "Sharing"]
  expect tab.has_text(css(".rules"), "copies a link to this valley and all of its centuries.")
  expect tab.has_text(css(".rules"), "A link never replaces your unfinished game in its valley.")
  for words in ["A century earlier", "A century later", "Insert a century", "Remove a century"] {
    expect tab.has_text(css(".keys"), words)
  }
}
