// A game, the moment of it that's shown, and the steps that can be undone and redone.
//
// A moment is the number of centuries that have passed, so moment 4 is just before century 5.
import extra/undo
import ./century { Climate, after_centuries }
import ./game { Game }
import ./glacier { Glacier }
import ./puzzle { Puzzle }
import ./revision { Revision }

// A game between two steps. Redo shows it at the moment where the first of them arrived, and Undo
// at the one that the second left from.
pub type Version { pub readonly game: Game, arrived_at: Int = 0, left_at: Int = 0 }
  claim 0 <= @arrived_at <= @game.climates.size and 0 <= @left_at <= @game.climates.size

pub type Chronicle {
  pub readonly version: Version,
  pub readonly history: undo.History<Version>,
  pub readonly moment: Int = 0,
}
  claim 0 <= @moment <= @version.game.climates.size

// The centuries are played again, and not just restored, so that they can still be undone.
pub fn Chronicle.new(puzzle: Puzzle, climates: [Climate]) -> Chronicle {
  claim result.version.game.puzzle == puzzle and result.version.game.follows(climates)
  claim result.moment == result.end()

  var chronicle = Chronicle {
    version: Version { game: Game(puzzle) },
    history: undo.History<Version>.new(),
  }

  for played, climate in climates {
    invariant chronicle.version.game.puzzle == puzzle and chronicle.moment == chronicle.end()
    invariant chronicle.version.game.follows(climates[..played])

    chronicle.add(climate)
  }

  chronicle
}

pub fn Chronicle.end(self) -> Int { @version.game.climates.size }

// The game as far as the moment shown.
pub fn Chronicle.shown(self) -> Game {
  spec game = @version.game
  claim result.puzzle == game.puzzle and result.climates == game.climates[..@moment]

  // Each moment is exactly what the centuries before it make of the start, and only the end is won.
  claim after_centuries(Glacier(game.puzzle.start), game.climates[..@moment])
    == some(result.glacier)
  claim @moment == @end() or not game.puzzle.is_won_in(result.glacier)

  @version.game.as_of(@moment)
}

pub fn Chronicle.look_at(edit self, moment: Int) {
  require 0 <= moment <= @end()

  // Looking changes neither the game nor what can be undone or redone.
  claim identical(self, Chronicle { ..old self, moment })

  @moment = moment
}

// Plays a century after the last.
pub fn Chronicle.add(edit self, climate: Climate) {
  spec before = old @version.game
  claim if before.is_won() {
    identical(self, old self)
  } else {
    @version.game.climates == before.climates + [climate] and @moment == @end()
  }

  var game = @version.game
  if game.is_won() { return }
  game.choose(climate)
  @step_to(game, @end() + 1)
}

// Edits the chosen century, which is the one just after the moment shown.
pub fn Chronicle.revise(edit self, revision: Revision) {
  require @moment < @end()
  spec before = old @version.game
  spec at = old @moment
  claim @version.game.puzzle == before.puzzle
  claim @version.game.follows(revision.run_by_rule(before.climates, at))
  claim at <= @end() and @version.game.climates[..at] == before.climates[..at]

  // A win goes to the end. Otherwise it moves on past a century that was put in.
  claim if before.puzzle.is_won_in(@version.game.glacier) {
    @moment == @end()
  } else {
    @moment == (if revision is :remove { at } else { at + 1 })
  }

  game = revision.applied_to(@version.game, @moment)
  next = if revision is :remove { @moment } else { @moment + 1 }
  arrival = if game.is_won() { game.climates.size } else { next }
  @step_to(game, arrival)
}

// Starting over is a step like any other, so it can be undone.
pub fn Chronicle.start_over(edit self) { @step_to(Game(@version.game.puzzle), 0) }

fn Chronicle.step_to(edit self, take game: Game, moment: Int) {
  proved require 0 <= moment <= game.climates.size

  @version.left_at = @moment
  @history.record(replace(edit @version, Version { game, arrived_at: moment }))
  @moment = moment
}

// These two return false if there's no such step.
pub fn Chronicle.undo(edit self) -> Bool {
  if not @history.can_undo() { return false }
  @history.undo(edit @version)
  @moment = @version.left_at
  true
}

pub fn Chronicle.redo(edit self) -> Bool {
  if not @history.can_redo() { return false }
  @history.redo(edit @version)
  @moment = @version.arrived_at
  true
}
