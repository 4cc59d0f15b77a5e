// The game that's being played, and all that the player can do to it.
import json
import storage
import extra/undo
import ./campaign { level_numbered }
import ./century { Climate }
import ./film { Film }
import ./game { Game }
import ./hint { Hint, hint_for }
import ./journal { Bookmark, Records }
import ./projector
import ./sound

const records_key = "glacier.records"

live saved_records = storage.slot(records_key, Records {})

// A tab comes back to its own game, and a new one takes up the game that was last moved in any.
live shared_bookmark = storage.slot("glacier.bookmark", Bookmark {})
live own_bookmark = storage.slot("glacier.tab", Bookmark {}, area: :tab)
live bookmark = @own_bookmark.found else @shared_bookmark.value

pub var level = level_numbered(@bookmark.valley)
pub var game = Game(@level.puzzle())
pub var history = undo.History<Game>.new()
pub var advice: Hint? = none

// The wins of this visit. Each save adds them all to the records, in case an earlier one failed.
var wins = Records {}

pub live records = @saved_records.value

// The page holds back its verdicts until the map has caught up with the game.
pub live is_at_rest = not projector.is_playing
pub live is_found = @is_at_rest and @game.is_won()

// The centuries are played again, and not just restored, so that they can still be undone.
task resume {
  for climate in copy @bookmark.climates { @history.change(edit @game, it => it.choose(climate)) }
  @own_bookmark.set(current_bookmark())

  // A bookmark can outlast a record whose save failed.
  save_wins()
}

pub fn open_valley(id: Int) {
  @level = level_numbered(id)
  @game = Game(@level.puzzle())
  @history.clear()
  jump()
}

pub fn choose(climate: Climate) {
  if @game.is_won() { return }
  @advice = none
  projector.show(Film(@game.glacier, climate))
  @history.change(edit @game, it => it.choose(climate))
  save()
  if @game.is_won() { celebrate() }
}

action celebrate() {
  restart if running

  await until @is_at_rest
  if @is_found { sound.celebrate() }
}

pub fn step_back() {
  if @history.undo(edit @game) { jump() }
}

pub fn step_forward() {
  if @history.redo(edit @game) { jump() }
}

// Starting over is a step like any other, so it can be undone.
pub fn start_over() {
  @history.change(edit @game, it => it.start_over())
  jump()
}

pub fn ask_for_hint() { @advice = hint_for(@game) }

// After a jump in time or place, neither the film nor the hint applies any more.
fn jump() {
  projector.stop()
  @advice = none
  save()
}

fn save() {
  @own_bookmark.set(current_bookmark())
  @shared_bookmark.set(current_bookmark())
  save_wins()
}

fn save_wins() {
  if @game.is_won() { @wins.add(@level.id, @game.climates.size) }
  best = copy @wins.best
  if best.is_empty() { return }

  // After a failed save, a slot holds on to its own value, and won't change one that another tab
  // has saved since. So it starts again from what's stored.
  if @saved_records.has_failed { @saved_records.set(stored_records()) }
  @saved_records.change(it => {
    for valley, centuries in best { it.add(valley, centuries) }
  })
}

fn stored_records() -> Records {
  text = Storage.get(:local, records_key) else return Records {}
  json.try_decode<Records>(text) else Records {}
}

fn current_bookmark() -> Bookmark { Bookmark { valley: @level.id, climates: @game.climates } }
