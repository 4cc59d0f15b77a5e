// All that the page stores, and when. journal.stet has the types, and the rules for merging them.
//
// All the tabs share four saves:
//
//     Key                What it holds                       Which of two copies counts
//     glacier.records    each valley's record                the one with fewer centuries
//     glacier.games      each valley's kept game             the one with the higher `move_number`
//     glacier.bookmark   the game that a new tab goes by     the one with the higher `recency`
//     glacier.sound      whether the sound is on             the one that was saved last
//
// Each tab has two more, for the pages of its history, which address.stet names:
//
//     glacier.tab        the game of the last page to save
//     glacier.pages      the games that were left on the other pages
//
// A page opens with its game in glacier.pages, or else with glacier.tab. A new tab has neither, so
// it opens the valley of glacier.bookmark. A link's game that hasn't been moved is only in the
// address, and opens over all of these.
//
// Any save can fail. So the page has a `backup` of all that it has to share, and each save merges
// that with what's stored. If the numbers tie, the stored copy counts. A bookmark is a further copy
// of a game, which may be the only one to have been saved, so the backup gathers those too.
//
// A save is written through its slot, which notes whether that failed. It's read by `stored`,
// straight from storage, since a slot can be stale: it hears no other tab once a save has failed,
// and misses what's saved while its page is in the browser's cache. Only the records and the sound
// are shown from their slots, which redraw the page, and hold a change that couldn't be saved.
import json
import page { StorageArea }
import storage
import ./address
import ./game { Game }
import ./journal { Bookmark, KeptGames, Pages, Records, read_games, read_records }
import ./level { Level }

const records_key = "glacier.records"
const games_key = "glacier.games"
const shared_key = "glacier.bookmark"
const sound_key = "glacier.sound"
const tab_key = "glacier.tab"
const pages_key = "glacier.pages"

// Stet's notice of a failed save would cover the game, so the page shows `has_failed` instead.
live records_slot =
  storage.slot(records_key, Records {}, from_text: read_records, shows_notice: false)

live games_slot = storage.slot(games_key, KeptGames {}, from_text: read_games, shows_notice: false)
live shared_slot = storage.slot(shared_key, Bookmark {}, shows_notice: false)
live sound_slot = storage.slot(sound_key, true, shows_notice: false)
live tab_slot = storage.slot(tab_key, Bookmark {}, area: :tab, shows_notice: false)
live pages_slot = storage.slot(pages_key, Pages {}, area: :tab, shows_notice: false)

pub live records = @records_slot.value
pub live is_sound_on = @sound_slot.value

pub live has_failed = @records_slot.has_failed
  or @games_slot.has_failed
  or @shared_slot.has_failed
  or @sound_slot.has_failed
  or @tab_slot.has_failed
  or @pages_slot.has_failed

data Backup {
  records: Records = Records {},
  games: KeptGames = KeptGames {},
  most_recent: Bookmark = Bookmark {},
}

var backup = Backup {}
var page_name = address.page_name()

// The game that the tab had for this page when it loaded. A new tab has none.
var page_game = stored_pages().game_on(@page_name, tab_bookmark())

// The game on the screen, as it's saved.
var bookmark = Bookmark {}
pub live is_players_game = @bookmark.owner == :player

// Reading the saves.

// A save that's missing counts the same as one that can't be read.
fn stored(area: StorageArea, key: Str) -> Text { Storage.get(area, key) else "" }

fn stored_records() -> Records { read_records(stored(:local, records_key)) else Records {} }
fn stored_games() -> KeptGames { read_games(stored(:local, games_key)) else KeptGames {} }

fn stored_pages() -> Pages {
  json.try_decode<Pages>(stored(:tab, pages_key)) else Pages {}
}

fn tab_bookmark() -> Bookmark? { json.try_decode<Bookmark>(stored(:tab, tab_key)) }

fn shared_bookmark() -> Bookmark {
  json.try_decode<Bookmark>(stored(:local, shared_key)) else Bookmark {}
}

pub fn kept_games() -> KeptGames {
  var games = stored_games()
  for _, game in @backup.games.latest { games.add(game) }
  games
}

// The kept games, for a view that has to follow other tabs' moves.
pub helper follow_kept_games() {
  pub var games = kept_games()
  live other_tabs = storage.watch(games_key, on.outside_change: @games = kept_games())
}

pub fn opening_valley() -> Int { (@page_game else shared_bookmark()).valley }

// The game that the page opens with, given the level of its `opening_valley`.
pub fn opening_game(level: Level) -> Bookmark {
  gather_bookmarks()
  if @page_game is some(left) { return Bookmark { ..left, valley: level.id } }
  kept_games().for_new_tab(Bookmark { ..shared_bookmark(), valley: level.id }, level.puzzle())
}

fn gather_bookmarks() {
  latest: List<Bookmark> = [shared_bookmark(), tab_bookmark() else Bookmark {}]
  for found in latest + stored_pages().left.values() {
    @backup.games.add(found)
    if found.recency > @backup.most_recent.recency { @backup.most_recent = found }
  }
}

// Following the play. Each of these is given the game that's now on the screen.

pub fn note_opening(saved: Bookmark, game: Game) {
  @bookmark = Bookmark { ..saved, climates: game.climates }
  save(game)
}

pub fn note_link(valley: Int, game: Game) {
  @bookmark = Bookmark { valley, climates: game.climates, owner: :link }
}

// A valley was chosen, which has this kept game.
pub fn note_choice(kept: Bookmark, game: Game) {
  @bookmark = Bookmark { ..kept, climates: game.climates }
  address.forget_link()
  make_most_recent()
  save(game)
}

// A century was played or edited, which is the only kind of move that can keep a link's game.
pub fn note_century(game: Game) {
  if not @is_players_game {
    gather_bookmarks()
    @bookmark.note_century(game.puzzle, kept_games())
  }

  note_move(game)
}

pub fn note_move(game: Game) {
  @bookmark.climates = game.climates
  address.forget_link()
  if @is_players_game { make_kept_game() }
  save(game)
}

// These two count on from what's stored, and not from the backup. So if they can't be saved, they
// give way to a later step in another tab.
fn make_kept_game() {
  var games = stored_games()

  // When the storage is nearly full, a move can reach the shared bookmark alone.
  games.add(shared_bookmark())
  @bookmark.move_number = games.game_in(@bookmark.valley).move_number + 1
  make_most_recent()
  @backup.games.latest[@bookmark.valley] = @bookmark
}

fn make_most_recent() {
  @bookmark.recency = shared_bookmark().recency + 1
  @backup.most_recent = @bookmark
}

// Writing the saves.

pub fn toggle_sound() { @sound_slot.set(not @is_sound_on) }

// Saves the game that's on the screen, and tries again all that may have failed.
pub fn save(game: Game) {
  if game.is_won() and @bookmark.can_earn_record() {
    @backup.records.add(@bookmark.valley, game.climates.size)
  }

  if address.request() is not :game(_) { save_page() }
  if @backup.most_recent.recency > shared_bookmark().recency {
    @shared_slot.set(@backup.most_recent)
  }

  if not @backup.games.latest.is_empty() { @games_slot.set(kept_games()) }
  if not @backup.records.best.is_empty() { save_records() }
  if @sound_slot.has_failed { @sound_slot.set(@is_sound_on) }
}

fn save_page() {
  var pages = stored_pages()
  pages.hand_over_to(@page_name, tab_bookmark() else Bookmark {})
  @pages_slot.set(pages)
  @tab_slot.set(@bookmark)
}

fn save_records() {
  // A slot that's stale after a failed save won't change what another tab has saved since.
  if @records_slot.has_failed { @records_slot.set(stored_records()) }
  best = copy @backup.records.best
  @records_slot.change(it => {
    for valley, centuries in best { it.add(valley, centuries) }
  })
}
