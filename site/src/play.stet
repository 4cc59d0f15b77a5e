// The game that's being played, and all that the player can do to it.
import extra/undo
import ./campaign { levels }
import ./century { Climate }
import ./game { Game }

pub var level = levels[0]
pub var game = Game(levels[0].puzzle())
pub var history = undo.History<Game>.new()

pub fn choose(climate: Climate) { @history.change(edit @game, it => it.choose(climate)) }

pub fn step_back() { @history.undo(edit @game) }

pub fn step_forward() { @history.redo(edit @game) }

// Starting over is a step like any other, so it can be undone.
pub fn start_over() { @history.change(edit @game, it => it.start_over()) }
