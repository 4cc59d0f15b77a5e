// The game that's being played, and all that the player can do to it.
import json { Json }
import page { StorageArea }
import storage
import ./address
import ./campaign { level_numbered }
import ./century { Climate }
import ./chronicle { Chronicle }
import ./film { Film }
import ./game { Game }
import ./hint { Hint, hint_for }
import ./journal { Bookmark, KeptGames, Pages, Records, read_games, read_records }
import ./level { Level }
import ./projector
import ./sound

const records_key = "glacier.records"
pub const games_key = "glacier.games"
const bookmark_key = "glacier.bookmark"
const tab_key = "glacier.tab"
const pages_key = "glacier.pages"

// Stet's own notice of a failed save would cover the game, so the page shows `is_unsaved` instead.
live saved_records =
  storage.slot(records_key, Records {}, from_text: read_records, shows_notice: false)

live saved_games = storage.slot(games_key, KeptGames {}, from_text: read_games, shows_notice: false)

// Each page of a tab comes back to its game, and a new tab opens the most recent valley.
var page_name = address.page_name()
live shared_bookmark = storage.slot(bookmark_key, Bookmark {}, shows_notice: false)
live tab_bookmark = storage.slot(tab_key, Bookmark {}, area: :tab, shows_notice: false)
live pages = storage.slot(pages_key, Pages {}, area: :tab, shows_notice: false)
live page_game = @pages.value.game_on(@page_name, @tab_bookmark.found)

pub var level = level_numbered(@page_game?.valley else @shared_bookmark.value.valley)
pub var chronicle = Chronicle(@level.puzzle(), [])

// The game on the screen, as it's saved.
var bookmark = Bookmark {}

// Each of these takes the last one's place, and goes when the game or the moment changes.
pub type Message = hint(Hint) | bad_link | copied | copy_by_hand(link: Text)

pub var message: Message? = none
pub live advice = if @message is some(:hint(hint)) { some(hint) } else { none }

// Whether the moment shown was come to by a look, and not by a move.
pub var has_looked = false

// The wins, the games and the most recent bookmark of this visit. Each save adds them all, in case
// an earlier one failed.
var wins = Records {}
var moved_games = KeptGames {}
var most_recent = Bookmark {}

// `game` has every century, and `shown` only those before the moment that the page is showing.
pub live game = @chronicle.version.game
pub live shown = @chronicle.shown()
pub live moment = @chronicle.moment
pub live is_looking_back = @moment < @game.climates.size

pub live records = @saved_records.value

pub live is_unsaved = @saved_records.has_failed
  or @saved_games.has_failed
  or @shared_bookmark.has_failed
  or @tab_bookmark.has_failed
  or @pages.has_failed
  or sound.is_unsaved

// The page holds back its verdicts until the map has caught up with the game.
pub live is_at_rest = not projector.is_playing
pub live is_found = @is_at_rest and @shown.is_won()

task resume {
  gather_bookmarks()
  last = Bookmark { ..@shared_bookmark.value, valley: @level.id }
  set_up(@level, @page_game else kept_games().for_new_tab(last, @level.puzzle()))
  save_for_all_tabs()

  // Until it's moved, a link's game is only in the address.
  request = address.request()
  if request is :game(link) {
    set_up(level_numbered(link.valley), Bookmark { climates: link.climates, owner: :link })
  } else {
    save_page()
  }

  if request is :mangled { @message = :bad_link }
}

// A bookmark can be from an old save, or outlast a move or a choice whose save failed.
fn gather_bookmarks() {
  latest = [stored(bookmark_key, Bookmark {}), stored(tab_key, Bookmark {}, area: :tab)]
  for found in latest.list() + stored(pages_key, Pages {}, area: :tab).left.values() {
    @moved_games.add(found)
    if found.recency > @most_recent.recency { @most_recent = found }
  }
}

fn set_up(take opened: Level, take saved: Bookmark) {
  @level = opened
  @chronicle = Chronicle(@level.puzzle(), saved.climates)
  @bookmark = Bookmark { ..saved, valley: @level.id, climates: @game.climates }
}

pub fn open_valley(id: Int) {
  opened = level_numbered(id)
  kept = kept_games().game_in(id)
  climates = Game.taken_up(opened.puzzle(), kept.climates).climates

  // If that game is on the screen already, it keeps its hint and what could be redone. A link's
  // game is another game, even with the same centuries.
  if id == @level.id and climates == @game.climates and @bookmark.owner == :player {
    look_at(climates.size)
    @bookmark.move_number = kept.move_number
  } else {
    set_up(opened, Bookmark { ..kept, climates })
    jump()
  }

  address.forget_link()
  make_most_recent()
  save()
}

// A look isn't a move, so it saves nothing. There's nothing to see beyond either end.
pub fn look_at(chosen: Int) {
  claim never uses Storage

  if chosen == @moment or not (0 <= chosen <= @chronicle.end()) { return }
  @chronicle.look_at(chosen)
  @has_looked = true
  projector.stop()
  @message = none
}

// At the end this plays the next century, and anywhere else it replaces the chosen one.
pub fn choose(climate: Climate) {
  if @shown.is_won() { return }
  if @game.climates.get(@moment) == some(climate) {
    look_at(@moment + 1)
    return
  }

  projector.show(Film(@shown.glacier, climate))
  if @is_looking_back { @chronicle.revise(:replace(climate)) } else { @chronicle.add(climate) }
  finish_move()
}

pub fn insert(climate: Climate) {
  if not @is_looking_back { return }
  projector.show(Film(@shown.glacier, climate))
  @chronicle.revise(:insert(climate))
  finish_move()
}

pub fn remove() {
  if not @is_looking_back { return }
  projector.stop()
  @chronicle.revise(:remove)
  finish_move()
}

fn finish_move() {
  @message = none
  @has_looked = false
  if @bookmark.owner != :player {
    gather_bookmarks()
    @bookmark.note_century(@level.puzzle(), kept_games())
  }

  note_move()
  save()
  if @game.is_won() { celebrate() }
}

action celebrate() {
  restart if running

  await until @is_at_rest
  if @is_found { sound.celebrate() }
}

pub fn step_back() {
  if not @chronicle.undo() { return }
  note_move()
  jump()
  save()
}

pub fn step_forward() {
  if not @chronicle.redo() { return }
  note_move()
  jump()
  save()
}

pub fn start_over() {
  if not @game.climates.is_empty() {
    @chronicle.start_over()
    note_move()
  }

  jump()
  save()
}

pub fn ask_for_hint() { @message = hint_for(@shown).map(hint => Message.hint(hint)) }

pub fn say(take latest: Message) { @message = latest }

// After a jump in time or place, neither the film nor the message applies any more.
fn jump() {
  projector.stop()
  @message = none
  @has_looked = false
}

// A move makes the player's own game its valley's kept game. The move is numbered on from what's
// stored, so that if it can't be saved, it gives way to a later move in another tab.
fn note_move() {
  @bookmark.climates = @game.climates
  address.forget_link()
  if @bookmark.owner != :player { return }

  // When the storage is nearly full, a move can reach the shared bookmark alone.
  var games = stored_games()
  games.add(stored(bookmark_key, Bookmark {}))
  @bookmark.move_number = games.game_in(@level.id).move_number + 1
  make_most_recent()
  @moved_games.latest[@level.id] = @bookmark
}

// Recency is counted in the same way, for the same reason.
fn make_most_recent() {
  @bookmark.recency = stored(bookmark_key, Bookmark {}).recency + 1
  @most_recent = @bookmark
}

fn save() {
  if address.request() is not :game(_) { save_page() }
  save_for_all_tabs()
  sound.save_again()
}

// A page that's back from the browser's cache may have missed the others' saves, so this goes by
// what's stored.
fn save_page() {
  var all = stored(pages_key, Pages {}, area: :tab)
  all.hand_over_to(@page_name, stored(tab_key, Bookmark {}, area: :tab))
  @pages.set(all)
  @tab_bookmark.set(@bookmark)
}

fn save_for_all_tabs() {
  if @most_recent.recency > stored(bookmark_key, Bookmark {}).recency {
    @shared_bookmark.set(@most_recent)
  }

  if not @moved_games.latest.is_empty() { @saved_games.set(kept_games()) }
  save_wins()
}

// This doesn't go by the slot, which hears of no other tab's moves once its own save has failed.
pub fn kept_games() -> KeptGames {
  var games = stored_games()
  for _, moved in @moved_games.latest { games.add(moved) }
  games
}

fn save_wins() {
  if @game.is_won() and @bookmark.can_earn_record() { @wins.add(@level.id, @game.climates.size) }
  best = copy @wins.best
  if best.is_empty() { return }

  // After a failed save, a slot holds on to its own value, and won't change one that another tab
  // has saved since. So it starts again from what's stored.
  if @saved_records.has_failed { @saved_records.set(stored_records()) }
  @saved_records.change(it => {
    for valley, centuries in best { it.add(valley, centuries) }
  })
}

fn stored_records() -> Records {
  read_records(Storage.get(:local, records_key) else "") else Records {}
}

fn stored_games() -> KeptGames {
  read_games(Storage.get(:local, games_key) else "") else KeptGames {}
}

fn stored<T: Json + Owned>(key: Str, take default: T, area: StorageArea = :local) -> T {
  text = Storage.get(area, key) else return default
  json.try_decode<T>(text) else default
}
