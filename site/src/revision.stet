// The ways to edit a century that has been played.
import ./century { Climate }
import ./game { Game }

pub type Revision = replace(Climate) | insert(Climate) | remove

// The run that an edit asks for. All the other centuries keep their weather and order.
pub spec fn Revision.run_by_rule(self, run: [Climate], at: Int) -> [Climate] {
  require 0 <= at < run.size

  match self {
    :replace(climate) => run[..at] + [climate] + run[at + 1..]
    :insert(climate) => run[..at] + [climate] + run[at..]
    :remove => run[..at] + run[at + 1..]
  }
}

// Edits the century that has `at` others before it, and works the game out afresh.
pub fn Revision.applied_to(self, game: Game, at: Int) -> Game {
  require 0 <= at < game.climates.size
  claim result.puzzle == game.puzzle and result.follows(@run_by_rule(game.climates, at))

  // An edit changes nothing before its own century.
  claim at <= result.climates.size and result.climates[..at] == game.climates[..at]

  // A win never drops the century that was just put in.
  claim self is :remove or at < result.climates.size

  var run = game.climates
  match self {
    :replace(climate) => run[at] = climate
    :insert(climate) => run.insert(at, climate)
    :remove => _ = run.remove(at)
  }

  Game.made_by(game.puzzle, run)
}
