import test_tabs { css }
import ./campaign { levels }
import ./playing { open_game, open_valley, play_centuries }

test "following the hints wins every valley in par" {
  for level in levels {
    var game = Game(level.puzzle())
    while hint_for(game) is some(:choose(climate, remaining)) {
      expect game.climates.size + remaining == level.par
      game.choose(climate)
    }

    expect game.is_won()
  }
}

test "a hint marks a button, and goes when the game moves on" with test_tabs {
  tab = open_valley("The Conveyor")
  play_centuries(tab, "SSW")
  tab.click("Hint")
  expect tab.texts(css(".notice")) == ["Try a mild century. From here it takes 2 in all."]
  expect tab.texts(css(".century.hinted strong")) == ["Mild"]
  play_centuries(tab, "M")
  expect tab.count(css(".notice p")) == 0 and tab.count(css(".hinted")) == 0
  tab.press("h")
  expect tab.texts(css(".notice")) == ["A warm century will finish it."]
  tab.click("Undo")
  expect tab.count(css(".notice p")) == 0
}

test "in a lost game, a hint says how far to go back" with test_tabs {
  tab = open_game()

  // The third century carries the granite past its meadow.
  play_centuries(tab, "SSSWM")
  tab.click("Hint")
  expect tab.texts(css(".notice")) == ["There's no way from here. Undo 3 centuries."]
  for _ in 0..3 { tab.click("Undo") }
  tab.click("Hint")
  expect tab.texts(css(".notice")) == ["A warm century will finish it."]
  play_centuries(tab, "W")
  expect tab.is_disabled("Hint")
}
