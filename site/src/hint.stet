// Advice for a player who's stuck.
import ./century { Climate }
import ./game { Game }
import ./glacier { Glacier }
import ./solver { solve }

// Either the next century on a shortest way to win, or how far back the last chance was.
pub type Hint = choose(climate: Climate, remaining: Int) | go_back(centuries: Int)

// There's no hint for a game that's already won.
pub fn hint_for(game: Game) -> Hint? {
  climates =
    solve(game.puzzle, game.glacier) else return :go_back(centuries_since_last_chance(game))
  :choose(try climates.first(), climates.size)
}

// A game that's lost stays lost, so the point where it went wrong can be found by halving.
fn centuries_since_last_chance(game: Game) -> Int {
  var replay = Game(game.puzzle)
  var past: List<Glacier> = [replay.glacier]
  for climate in game.climates {
    replay.choose(climate)
    past.push(replay.glacier)
  }

  past.size - past.partition_point(glacier => solve(game.puzzle, glacier) is not none)
}

pub fn Hint.in_words(self) -> Text {
  match self {
    :choose(climate, 1) => "A {climate.name} century will finish it."
    :choose(climate, remaining) =>
      "Try a {climate.name} century. From here it takes {remaining} in all."
    :go_back(centuries) =>
      "There's no way from here. Undo {centuries.with_noun("century", "centuries")}."
  }
}
