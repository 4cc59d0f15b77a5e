import test_tabs { css }
import ./campaign { levels }
import ./model { Model }
import ./playing { open_game, open_valley, play_centuries }

test "following the hints wins every valley in par" {
  for level in levels {
    var game = Game(level.puzzle())
    while hint_for(game) is some(:choose(climate, remaining)) {
      expect game.climates.size + remaining == level.par
      game.choose(climate)
    }

    expect game.is_won()
  }
}

test "after any play, a hint starts a shortest win, or goes back to the last chance" (
  valley: u8,
  climates: [Climate; 7],
  length: u8,
) {
  level = levels[valley % levels.size]
  meadows = level.errands.map(errand => errand.meadow)
  var game = Game(level.puzzle()), past: List<Model> = [Model(game.glacier)]
  var model = Model(game.glacier)
  for climate in climates[..length % 8] {
    if model.is_won(meadows) { break }
    game.choose(climate)
    model.pass(climate)
    past.push(model)
  }

  match hint_for(game) {
    none => expect model.is_won(meadows)
    some(:choose(climate, remaining)) => {
      expect model.fewest_centuries(meadows) == some(remaining)
      model.pass(climate)
      expect model.fewest_centuries(meadows) == some(remaining - 1)
    }
    some(:go_back(centuries)) => {
      expect past[past.size - centuries].fewest_centuries(meadows) is none
      expect past[past.size - centuries - 1].fewest_centuries(meadows) is not none
    }
  }
}

test "a hint marks a button, and goes when the game moves on" with test_tabs {
  tab = open_valley("The Conveyor")
  play_centuries(tab, "SSW")
  tab.click("Hint")
  expect tab.texts(css(".notice")) == ["Try a mild century. From here it takes 2 in all."]
  expect tab.texts(css(".century.hinted strong")) == ["Mild"]
  play_centuries(tab, "M")
  expect tab.count(css(".notice p")) == 0 and tab.count(css(".hinted")) == 0
  tab.press("h")
  expect tab.texts(css(".notice")) == ["A warm century will finish it."]
  tab.click("Undo")
  expect tab.count(css(".notice p")) == 0
}

test "in a lost game, a hint says how far to go back" with test_tabs {
  tab = open_game()

  // The third century carries the granite past its meadow.
  play_centuries(tab, "SSSWM")
  tab.click("Hint")
  expect tab.texts(css(".notice")) == ["There's no way from here. Undo 3 centuries."]
  for _ in 0..3 { tab.click("Undo") }
  tab.click("Hint")
  expect tab.texts(css(".notice")) == ["A warm century will finish it."]
  play_centuries(tab, "W")
  expect tab.is_disabled("Hint")
}
