import random { Rng }
import test_tabs { BrowserTab, TestColor, css, wait }
import ./campaign { levels }
import ./chart { Segment }
import ./colors { blueschist, sandstone, sign_blue, sign_brown, white }
import ./game { Game }
import ./level { Level }
import ./placement { flag_places, sign_place }
import ./playing { climates_of, color_on, open_game, open_valley, painted_ice, play_centuries }
import ./point { Point, point, polar }
import ./reading { height_at, letter_at }

with test_tabs

test "the map shows a lake at the end of the valley" {
  set_time_limit(120s)
  water = color_on(open_game(), "#land", point(975.0, 545.0))
  expect water.b > water.r + 60
}

test "the map shows the ice, and marks the lower route with a blue sign" {
  set_time_limit(120s)
  tab = open_game()
  expect painted_ice(tab, 1) == [0, 1, 2, 3, 4, 5]
  expect color_on(tab, "#scene", point(451.0, 418.0)) == sign_blue
}

test "centuries move the ice on the map, and Undo, Redo and Start over move it back and forth" {
  set_time_limit(120s)
  tab = open_game()
  expect tab.is_disabled("Undo") and tab.is_disabled("Redo") and tab.is_disabled("Start over")
  play_centuries(tab, "S")
  expect painted_ice(tab, 1) == [0, 1, 2, 3, 4, 5, 6, 15]
  play_centuries(tab, "WW")
  expect painted_ice(tab, 1) == [0, 1, 2, 3]
  tab.click("Start over")
  wait(1s)
  expect painted_ice(tab, 1).size == 6
  for _ in 0..3 { tab.click("Undo") }
  tab.click("Redo")
  wait(1s)
  expect painted_ice(tab, 1).size == 6
}

test "a sharper screen gets a sharper map, which is painted again" {
  set_time_limit(120s)
  tab = open_game()
  tab.resize(1280, 800, pixel_ratio: 2.0)
  tab.resize(1290, 800, pixel_ratio: 2.0)
  wait(1s)
  expect tab.attribute(css("#land"), "width") == some("2800")
  expect color_on(tab, "#land", point(540.0, 340.0)).a == 255
  expect color_on(tab, "#scene", point(110.0, 260.0)).a == 255
}

// The spot is on a boulder's flat top, beside its letter.
fn is_rock_at(tab: BrowserTab, at: Point, color: TestColor) -> Bool {
  found = color_on(tab, "#scene", at + point(7.5, -4.0))
  (found.r - color.r).abs() + (found.g - color.g).abs() + (found.b - color.b).abs() < 70
}

test "each rock is painted where the centuries left it, and each flag by its own meadow" {
  set_time_limit(120s)
  tab = open_valley("The Conveyor")
  map = Chart(levels[1], false)

  // The sandstone rides from cell 4 to 8 and is set down. The blueschist rides from 1 to 5.
  play_centuries(tab, "SSW")
  expect is_rock_at(tab, map.centers[8], sandstone)
    and not is_rock_at(tab, map.centers[4], sandstone)
  expect is_rock_at(tab, map.centers[5] - point(0.0, 6.0), blueschist)
  expect not is_rock_at(tab, map.centers[1] - point(0.0, 6.0), blueschist)
  flags = flag_places(map, [8, 6])
  expect color_on(tab, "#scene", flags[0] + point(-11.0, -7.0)) == sandstone
  expect color_on(tab, "#scene", flags[1] + point(-11.0, -7.0)) == blueschist

  // A meadow's dashed ring closes once its rock is delivered. This spot is between two dashes.
  gap = polar(0.463, 27.0)
  expect color_on(tab, "#scene", map.centers[8] + gap) == sandstone
  expect color_on(tab, "#scene", map.centers[6] + gap) != blueschist
}

test "a ridge is painted, the blue sign changes sides, and the tongue that's cut off turns grey" {
  set_time_limit(120s)
  tab = open_valley("Turned Aside")
  map = Chart(levels[3], false)
  north_sign = sign_place(map, Segment { from: 6, to: 7 }) - point(27.0, 0.0)
  south_sign = sign_place(map, Segment { from: 6, to: 15 }) - point(27.0, 0.0)
  ridge_end = map.centers[16] + map.headings[16].perpendicular() * 36.0 - map.headings[16] * 8.0
  tongue = map.centers[15] + point(14.0, 4.0)
  expect color_on(tab, "#scene", south_sign) == sign_blue
    and color_on(tab, "#scene", ridge_end).a == 0
  fed = color_on(tab, "#scene", tongue)

  play_centuries(tab, "MM")
  expect color_on(tab, "#scene", north_sign) == sign_blue
    and color_on(tab, "#scene", south_sign) != sign_blue
  earth = color_on(tab, "#scene", ridge_end)
  expect earth.a == 255 and earth.r > earth.b + 30
  expect color_on(tab, "#scene", tongue).g < fed.g - 15
}

// What the sign at the top of an arm says, which is in white on the blue one.
fn sign_for(tab: BrowserTab, map: Chart, arm: Segment) -> Text {
  place = sign_place(map, arm)
  is_blue = color_on(tab, "#scene", place - point(27.0, 0.0)) == sign_blue
  ink = if is_blue { white } else { sign_brown }
  words = height_at(tab, map, place, ink)
  if is_blue { "{words}, blue" } else { words }
}

test "a sign gives its route's height, counting ridges" {
  set_time_limit(120s)
  tab = open_valley("Turned Aside")
  map = Chart(levels[3], false)
  (larch, alder) = (Segment { from: 6, to: 7 }, Segment { from: 6, to: 15 })
  play_centuries(tab, "")
  expect sign_for(tab, map, larch) == "25m" and sign_for(tab, map, alder) == "10m, blue"
  play_centuries(tab, "MM")
  expect sign_for(tab, map, larch) == "25m, blue" and sign_for(tab, map, alder) == "30m"
}

test "a rock and its flag carry that rock's letter" {
  set_time_limit(120s)
  (level, letters) = each((levels[11], "GBS"), (levels[2], "PJ"))
  tab = open_valley(level.title)
  play_centuries(tab, "")
  map = Chart(level, false)
  rocks = level.puzzle().start.boulders[..letters.size].map(rock => {
    map.centers[rock.cell] - point(1.0, if rock.is_riding { 9.5 } else { 3.5 })
  })

  expect rocks.map(at => letter_at(tab, map, at)).join("") == letters
  expect flag_places(map, level.meadows()).map(at => letter_at(tab, map, at)).join("") == letters
}

// What can be read on each lettered rock.
fn letters_on_rocks(tab: BrowserTab, map: Chart, game: Game) -> Text {
  List
    .filled_by(game.puzzle.meadows.size, rock => {
      pose = Scene.still(game.glacier).pose_of(map, rock)
      letter_at(tab, map, pose.at - point(1.0, 3.5 + 6.0 * pose.lift))
    })
    .join("")
}

test "on a phone, P, G and B can be read among the five boulders in Birch Arm's lake" {
  set_time_limit(120s)
  tab = open_valley("The Crossing")
  tab.resize(375, 667)
  play_centuries(tab, "SSSSSS")
  game = Game.made_by(levels[9].puzzle(), climates_of("SSSSSS"))
  expect game.glacier.lying_in(18) == 5
  expect letters_on_rocks(tab, Chart(levels[9], true), game) == "PGB"
}

test "a letter can be read where another rock's ring lies over it" {
  set_time_limit(120s)
  tab = open_valley("The Crossing")
  play_centuries(tab, "SSSSSS")
  for _ in 0..2 { tab.press("left") }
  wait(200ms)
  game = Game.made_by(levels[9].puzzle(), climates_of("SSSS"))
  expect game.glacier.boulders[..3].map(rock => rock.cell == 18) == [false, true, true]
  expect letters_on_rocks(tab, Chart(levels[9], false), game) == "PGB"
}

type Pile = in_lake | in_ridge | under_ice | ridden_over | by_flag

// How many boulders share a cell with a lettered rock, if they make this kind of pile.
fn Pile.size_round(self, game: Game, rock: Int) -> Int {
  (glacier, place) = (game.glacier, game.glacier.boulders[rock])
  pile = glacier.boulders.filter(it => it.cell == place.cell)
  is_kind = match self {
    :in_lake => glacier.valley.is_lake(place.cell)
    :in_ridge => glacier.is_in_ridge(place) and not glacier.ice[place.cell]
    :under_ice => glacier.is_in_ridge(place) and glacier.ice[place.cell]
    :ridden_over => glacier.is_in_ridge(place) and pile.any(it => it.is_riding)
    :by_flag => game.puzzle.meadows.has(place.cell)
  }

  if is_kind { pile.size } else { 0 }
}

// Of many random games, the one that has the most boulders round its lettered rocks.
fn Pile.largest(self, edit rng: Rng) -> (Level, Text) {
  games = List.filled_by(3000, _ => {
    letters = List.filled_by(4 + rng.below(10), _ => ["S", "S", "M", "M", "W"][rng.below(5)])
    (levels[7 + rng.below(5)], letters.join(""))
  })

  games.max_by(((level, letters)) => {
    game = Game.made_by(level.puzzle(), climates_of(letters))
    if game.is_won() { 0 } else { [0, 1, 2].sum(rock => @size_round(game, rock)) }
  }) else panic("there are no games")
}

test "in every kind of pile, each letter can be read, even through a forecast" {
  set_time_limit(5m)
  kind = Pile.all[each(0..Pile.all.size)]
  var rng = random.new(Int(kind))
  (level, letters) = kind.largest(edit rng)
  game = Game.made_by(level.puzzle(), climates_of(letters))
  expect [0, 1, 2].any(rock => kind.size_round(game, rock) >= 3)

  tab = open_valley(level.title)
  play_centuries(tab, letters)
  for (is_upright, century) in [(false, "Snowy century"), (true, "Mild century")] {
    if is_upright { tab.resize(375, 667) }
    tab.hover(century)
    wait(1s)
    expect (level.id, letters, letters_on_rocks(tab, Chart(level, is_upright), game))
      == (level.id, letters, level.errands.map(it => it.rock.initial()).join(""))
  }
}
