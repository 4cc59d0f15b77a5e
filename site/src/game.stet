// One attempt at a puzzle.
import ./century { Climate, after_centuries, pass_century }
import ./glacier { Glacier }
import ./puzzle { Puzzle, Standing }

pub type Game {
  pub readonly puzzle: Puzzle,
  pub readonly glacier: Glacier,
  pub readonly climates: List<Climate> = [],
}
  // However it's played, a game has as many boulders as it began with, and its ice adds up.
  claim @glacier.valley == @puzzle.start.valley
  claim @glacier.boulders.size == @puzzle.start.boulders.size
  claim @glacier.first_ice == @puzzle.start.ice.count(is_icy => is_icy)
  claim @glacier.snowfall == @climates.sum(it => it.snow) * @glacier.valley.cirques.size
  // The glacier is just what the listed centuries make of the start, so they're all a save needs.
  claim after_centuries(Glacier(@puzzle.start), @climates) == some(@glacier)
  // No century is played after a win.
  claim every played in 0..@climates.size {
    not @puzzle.is_won_by(Glacier(@puzzle.start), @climates[..played])
  }

pub fn Game.new(puzzle: Puzzle) -> Game {
  claim result.puzzle == puzzle and result.climates.is_empty()

  Game { puzzle, glacier: Glacier(puzzle.start) }
}

pub fn Game.is_won(self) -> Bool {
  claim result == @puzzle.is_won_in(@glacier)

  @puzzle.is_solved(@glacier)
}

pub fn Game.standing(self, rock: Int) -> Standing { @puzzle.standing(@glacier, rock) }

pub fn Game.stranded_rock(self) -> Int? { @puzzle.stranded_rock(@glacier) }

// Time stops once the game is won, so that one press too many can't spoil it.
pub fn Game.choose(edit self, climate: Climate) {
  claim @puzzle == old @puzzle
  claim if (old self).is_won() {
    identical(self, old self)
  } else {
    @climates == old @climates + [climate]
  }

  if @is_won() { return }
  pass_century(edit @glacier, climate)
  @climates.push(climate)
}

pub fn Game.start_over(edit self) {
  claim @puzzle == old @puzzle and @climates.is_empty()

  @glacier = Glacier(@puzzle.start)
  @climates = []
}

// The game that a run of centuries makes, which stops at its first win.
pub fn Game.made_by(puzzle: Puzzle, run: [Climate]) -> Game {
  claim result.puzzle == puzzle and result.follows(run)

  var game = Game(puzzle)
  for played, climate in run {
    invariant game.puzzle == puzzle and game.climates.size <= played
    invariant game.climates == run[..game.climates.size]
    invariant game.climates.size == played or puzzle.is_won_in(game.glacier)

    game.choose(climate)
  }

  game
}

// Whether a game has all of a run's centuries, or else those up to a win.
pub spec fn Game.follows(self, run: [Climate]) -> Bool {
  @climates.size <= run.size
    and @climates == run[..@climates.size]
    and (@climates.size == run.size or @puzzle.is_won_in(@glacier))
}

// The game as it stood when just so many of its centuries had been played.
pub fn Game.as_of(self, moment: Int) -> Game {
  require 0 <= moment <= @climates.size
  claim result.puzzle == @puzzle and result.climates == @climates[..moment]

  if moment == @climates.size { self } else { Game.made_by(@puzzle, @climates[..moment]) }
}

// The game that some saved centuries make, or a fresh one if they win.
pub fn Game.taken_up(puzzle: Puzzle, climates: [Climate]) -> Game {
  spec was_won = any played in 0..=climates.size {
    puzzle.is_won_by(Glacier(puzzle.start), climates[..played])
  }

  claim result.puzzle == puzzle
  claim if was_won { result.climates.is_empty() } else { result.climates == climates }

  var game = Game.made_by(puzzle, climates)
  if game.is_won() { game.start_over() }
  game
}
