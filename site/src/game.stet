// One attempt at a puzzle.
import ./century { Climate, pass_century }
import ./glacier { Glacier }
import ./puzzle { Puzzle, Standing }

pub type Game {
  pub readonly puzzle: Puzzle,
  pub readonly glacier: Glacier,
  pub readonly climates: List<Climate> = [],
}
  // However it's played, a game has as many boulders as it began with, and its ice adds up.
  claim @glacier.valley == @puzzle.start.valley
  claim @glacier.boulders.size == @puzzle.start.boulders.size
  claim @glacier.first_ice == @puzzle.start.ice.count(is_icy => is_icy)
  claim @glacier.snowfall == @climates.sum(it => it.snow) * @glacier.valley.cirques.size

pub fn Game.new(puzzle: Puzzle) -> Game { Game { puzzle, glacier: Glacier(puzzle.start) } }

pub fn Game.is_won(self) -> Bool { @puzzle.is_solved(@glacier) }

pub fn Game.standing(self, rock: Int) -> Standing { @puzzle.standing(@glacier, rock) }

pub fn Game.stranded_rock(self) -> Int? { @puzzle.stranded_rock(@glacier) }

// Time stops once the game is won, so that one press too many can't spoil it.
pub fn Game.choose(edit self, climate: Climate) {
  if @is_won() { return }
  pass_century(edit @glacier, climate)
  @climates.push(climate)
}

pub fn Game.start_over(edit self) {
  @glacier = Glacier(@puzzle.start)
  @climates = []
}
