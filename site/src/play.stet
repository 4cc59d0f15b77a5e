// The game that's being played, and all that the player can do to it.
import extra/undo
import ./campaign { levels }
import ./century { Climate }
import ./film { Film }
import ./game { Game }
import ./projector

pub var level = levels[0]
pub var game = Game(levels[0].puzzle())
pub var history = undo.History<Game>.new()

pub fn choose(climate: Climate) {
  if @game.is_won() { return }
  projector.show(Film(@game.glacier, climate))
  @history.change(edit @game, it => it.choose(climate))
}

pub fn step_back() {
  if @history.undo(edit @game) { cut() }
}

pub fn step_forward() {
  if @history.redo(edit @game) { cut() }
}

// Starting over is a step like any other, so it can be undone.
pub fn start_over() {
  @history.change(edit @game, it => it.start_over())
  cut()
}

// After a jump in time, whatever the map was showing no longer applies.
fn cut() { projector.stop() }
