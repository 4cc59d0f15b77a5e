import test_tabs { css }
import ./campaign { levels }
import ./model { Model }
import ./playing { century_numbered, hint_in, open_game, open_saved, open_valley, play_centuries }

test "following the hints wins every valley in par" {
  for level in levels {
    var game = Game(level.puzzle())
    while hint_for(game) is some(:choose(climate, remaining)) {
      expect game.climates.size + remaining == level.par
      game.choose(climate)
    }

    expect game.is_won()
  }
}

test "after any play, a hint starts a shortest win, or names the century that lost the game" (
  valley: u8,
  climates: [Climate; 7],
  length: u8,
) {
  level = levels[valley % levels.size]
  meadows = level.errands.map(errand => errand.meadow)
  var game = Game(level.puzzle()), past: List<Model> = [Model(game.glacier)]
  var model = Model(game.glacier)
  for climate in climates[..length % 8] {
    if model.is_won(meadows) { break }
    game.choose(climate)
    model.pass(climate)
    past.push(model)
  }

  match hint_for(game) {
    none => expect model.is_won(meadows)
    some(:choose(climate, remaining)) => {
      expect model.fewest_centuries(meadows) == some(remaining)
      model.pass(climate)
      expect model.fewest_centuries(meadows) == some(remaining - 1)
    }
    some(:change(century)) => {
      expect past[century].fewest_centuries(meadows) is none
      expect century > 0 and past[..century].all(it => it.fewest_centuries(meadows) is not none)
    }
  }
}

test "a hint marks a button, and goes when the game moves on" with test_tabs {
  tab = open_valley("The Conveyor")
  play_centuries(tab, "SSW")
  tab.click("Hint")
  expect tab.texts(css(".notice")) == ["Try a mild century. From here it takes 2 in all."]
  expect tab.texts(css(".century.hinted strong")) == ["Mild"]
  play_centuries(tab, "M")
  expect tab.count(css(".notice p")) == 0 and tab.count(css(".hinted")) == 0
  tab.press("h")
  expect tab.texts(css(".notice")) == ["A warm century will finish it."]
  tab.click("Undo")
  expect tab.count(css(".notice p")) == 0
}

test "in a lost game, a hint says which century to change" with test_tabs {
  tab = open_game()

  // The third century carries the granite past its meadow.
  play_centuries(tab, "SSSWM")
  tab.click("Hint")
  expect tab.texts(css(".notice")) == ["There's no way from here. Change century 3."]
  for _ in 0..3 { tab.click("Undo") }
  tab.click("Hint")
  expect tab.texts(css(".notice")) == ["A warm century will finish it."]
  play_centuries(tab, "W")
  expect tab.is_disabled("Hint")
}

test "at any lost moment, a hint marks the same century, until the moment changes" with test_tabs {
  (valley, letters, century) = each((12, "SSWMSWMSSS", 2), (2, "SSWSW", 4))
  tab = open_saved(valley, letters)
  for moment in ["Now", century_numbered(century + 1)] {
    tab.click(moment)
    expect hint_in(tab) == "There's no way from here. Change century {century}."
    expect tab.texts(css(".hinted")) == ["{century}"]
  }

  tab.click(century_numbered(century))
  expect tab.count(css(".hinted, .notice p")) == 0
    and hint_in(tab).starts_with("Try a mild century.")

  // Remove leaves the moment where it is, but changes the game.
  tab.click("Remove")
  expect tab.count(css(".hinted, .notice p")) == 0
}
