// The game that's being played, and all that the player can do to it. It tells saves.stet what has
// happened, and leaves it to keep that.
import ./address
import ./campaign { level_numbered }
import ./century { Climate }
import ./chronicle { Chronicle }
import ./film { Film }
import ./game { Game }
import ./hint { Hint, hint_for }
import ./level { Level }
import ./projector
import ./saves
import ./sound

pub var level = level_numbered(saves.opening_valley())
pub var chronicle = Chronicle(@level.puzzle(), [])

// Each of these takes the last one's place, and goes when the game or the moment changes.
pub type Message = hint(Hint) | bad_link | copied | copy_by_hand(link: Text)

pub var message: Message? = none
pub live advice = if @message is some(:hint(hint)) { some(hint) } else { none }

// Whether the moment shown was come to by a look, and not by a move.
pub var has_looked = false

// `game` has every century, and `shown` only those before the moment that the page is showing.
pub live game = @chronicle.version.game
pub live shown = @chronicle.shown()
pub live moment = @chronicle.moment
pub live is_looking_back = @moment < @game.climates.size

// The page holds back its verdicts until the map has caught up with the game.
pub live is_at_rest = not projector.is_playing
pub live is_found = @is_at_rest and @shown.is_won()

task resume {
  saved = saves.opening_game(@level)
  set_up(@level, saved.climates)
  saves.note_opening(saved, @game)
  match address.request() {
    :game(link) => {
      set_up(level_numbered(link.valley), link.climates)
      saves.note_link(link.valley, @game)
    }
    :mangled => @message = :bad_link
    :nothing => {}
  }
}

fn set_up(take opened: Level, climates: [Climate]) {
  @level = opened
  @chronicle = Chronicle(@level.puzzle(), climates)
}

pub fn open_valley(id: Int) {
  opened = level_numbered(id)
  kept = saves.kept_games().game_in(id)
  climates = Game.taken_up(opened.puzzle(), kept.climates).climates

  // If that game is on the screen already, it keeps its hint and what could be redone. A link's
  // game is another game, even with the same centuries.
  if id == @level.id and climates == @game.climates and saves.is_players_game {
    look_at(climates.size)
  } else {
    set_up(opened, climates)
    jump()
  }

  saves.note_choice(kept, @game)
}

// A look isn't a move, so it saves nothing. There's nothing to see beyond either end.
pub fn look_at(chosen: Int) {
  claim never uses Storage

  if chosen == @moment or not (0 <= chosen <= @chronicle.end()) { return }
  @chronicle.look_at(chosen)
  @has_looked = true
  projector.stop()
  @message = none
}

// At the end this plays the next century, and anywhere else it replaces the chosen one.
pub fn choose(climate: Climate) {
  if @shown.is_won() { return }
  if @game.climates.get(@moment) == some(climate) {
    look_at(@moment + 1)
    return
  }

  projector.show(Film(@shown.glacier, climate))
  if @is_looking_back { @chronicle.revise(:replace(climate)) } else { @chronicle.add(climate) }
  finish_century()
}

pub fn insert(climate: Climate) {
  if not @is_looking_back { return }
  projector.show(Film(@shown.glacier, climate))
  @chronicle.revise(:insert(climate))
  finish_century()
}

pub fn remove() {
  if not @is_looking_back { return }
  projector.stop()
  @chronicle.revise(:remove)
  finish_century()
}

// Follows a century that was played or edited.
fn finish_century() {
  @message = none
  @has_looked = false
  saves.note_century(@game)
  if @game.is_won() { celebrate() }
}

action celebrate() {
  restart if running

  await until @is_at_rest
  if @is_found { sound.celebrate() }
}

pub fn step_back() {
  if not @chronicle.undo() { return }
  jump()
  saves.note_move(@game)
}

pub fn step_forward() {
  if not @chronicle.redo() { return }
  jump()
  saves.note_move(@game)
}

// With no centuries this isn't a move, though it still tries again a save that has failed.
pub fn start_over() {
  jump()
  if @game.climates.is_empty() {
    saves.save(@game)
  } else {
    @chronicle.start_over()
    saves.note_move(@game)
  }
}

pub fn ask_for_hint() { @message = hint_for(@shown).map(hint => Message.hint(hint)) }

pub fn say(take latest: Message) { @message = latest }

// After a jump in time or place, neither the film nor the message applies any more.
fn jump() {
  projector.stop()
  @message = none
  @has_looked = false
}
