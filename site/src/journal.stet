// What's kept from one visit to the next, and the rules for it. saves.stet does the storing.
import json { Json, RawJson }
import ./century { Climate }
import ./game { Game }
import ./glacier { Glacier }
import ./puzzle { Puzzle }

// The fewest centuries in which each valley has been solved, by the valley's id.
pub data Records { best: Map<Int, Int> = Map() }
Records is Json { is_saved = true }

pub fn Records.add(edit self, valley: Int, centuries: Int) {
  claim @best.get(valley) == some(min(centuries, old @best.get(valley) else centuries))

  // A record is never lost, and never gets worse.
  claim every other, best in old @best { @best.get(other) is some(now) and now <= best }

  // No other valley is given a record that it hasn't earned.
  claim every other, best in @best { other == valley or (old @best).get(other) == some(best) }

  @best[valley] = min(centuries, @best.get(valley) else centuries)
}

// Each entry of a save is read as if it were the only one, so one that's damaged costs only itself.
data RawRecords is Json { best: List<RawJson> = [] }
data RawGames is Json { latest: List<RawJson> = [] }

pub fn read_records(text: Str) -> Records? {
  claim if result is some(records) {
    every _, best in records.best { best >= 1 }
  }

  saved = try json.try_decode<RawRecords>(text)
  var records = Records {}
  for entry in saved.best {
    alone = json.try_decode<Records>(json.encode(RawRecords { best: [entry] })) else continue
    for valley, centuries in alone.best {
      if centuries >= 1 { records.add(valley, centuries) }
    }
  }

  records
}

pub fn Records.first_unsolved(self, from: Int) -> Int {
  claim result >= from and not @best.has(result)
  claim every passed in from..result { @best.has(passed) }

  var valley = from
  while @best.has(valley) { valley += 1 }
  valley
}

// Whose a game is. One that came by a link isn't the player's until it becomes its valley's kept
// game. Until then, it's a `tried_link` if the player has played or edited a century in it.
pub type Owner = player | link | tried_link

// A game, as it's saved. Its two counts start from 1 and run through all the tabs. An old save has
// 0 for both.
pub data Bookmark {
  valley: Int = 1,
  climates: List<Climate> = [],
  owner: Owner = :player,
  // Settles which game a valley keeps. It counts the player's moves there, but none in a link's
  // game.
  move_number: Int = 0,
  // Settles which valley a new tab opens. It rises with those moves in any valley, and with each
  // choice of a valley.
  recency: Int = 0,
}

// A bookmark in the words that players' browsers have it in, which can't change. Only the two
// functions below use them.
pub data StoredBookmark is Json {
  valley: Int = 1,
  climates: List<Climate> = [],
  move: Int = 0,
  is_borrowed: Bool = false,
  is_tried: Bool = false,
  turn: Int = 0,
}

pub Bookmark is StandIn {
  fn stand_in(self) -> StoredBookmark {
    StoredBookmark {
      valley: @valley,
      climates: @climates,
      move: @move_number,
      is_borrowed: @owner != :player,
      is_tried: @owner == :tried_link,
      turn: @recency,
    }
  }

  fn from_stand_in(take stored: StoredBookmark) -> Bookmark? {
    StoredBookmark { valley, climates, move, is_borrowed, is_tried, turn } = take stored
    owner: Owner = if not is_borrowed { :player } else if is_tried { :tried_link } else { :link }
    Bookmark { valley, climates, owner, move_number: move, recency: turn }
  }
}

// Storing a bookmark loses nothing.
pub proof fn bookmarks_read_back(bookmark: Bookmark) {
  claim Bookmark.from_stand_in(bookmark.stand_in()) == some(bookmark)
}

pub fn Bookmark.can_earn_record(self) -> Bool { @owner != :link }

// A game is unfinished if it has centuries and isn't won.
pub fn Bookmark.is_unfinished(self, puzzle: Puzzle) -> Bool {
  claim result
    == (not @climates.is_empty() and every played in 0..=@climates.size {
      not puzzle.is_won_by(Glacier(puzzle.start), @climates[..played])
    })

  not Game.taken_up(puzzle, @climates).climates.is_empty()
}

// Notes that a century has been played or edited. Nothing else makes a link's game the player's.
pub fn Bookmark.note_century(edit self, puzzle: Puzzle, games: KeptGames) {
  spec has_own = games.game_in(old @valley).is_unfinished(puzzle)
  claim (@owner != :player) == (old @owner != :player and has_own) and @can_earn_record()
  claim identical(self, Bookmark { ..old self, owner: @owner })

  if @owner == :player { return }
  @owner = if games.game_in(@valley).is_unfinished(puzzle) { :tried_link } else { :player }
}

// The pages of one tab's history, by name. The tab's bookmark has the game of the `latest` page to
// be saved, and `left` has the games of the others.
pub data Pages { latest: Text = "", left: Map<Text, Bookmark> = Map() }
Pages is Json

// The game that a page opens with. One that's new to the tab takes up the tab's bookmark.
pub fn Pages.game_on(self, page: Str, tab_game: Bookmark?) -> Bookmark? {
  if @left.get(page) is some(game) { game } else { tab_game }
}

// Hands the tab's bookmark over to a page, which is about to save its game there.
pub fn Pages.hand_over_to(edit self, page: Str, tab_game: Bookmark) {
  claim @latest == page and not @left.has(page)

  // Whatever it saves, the other pages will come back as they were.
  claim old @latest == page or @left.get(old @latest) == some(tab_game)
  claim every other, game in old @left {
    other == page or other == old @latest or @left.get(other) == some(game)
  }

  @left[@latest] = tab_game
  _ = @left.swap_remove(page)
  @latest = page
}

// The game that was last moved in each valley, by the valley's id. One that was won or started over
// stays too, so that a tab which still shows an earlier game can't bring that back.
pub data KeptGames { latest: Map<Int, Bookmark> = Map() }
KeptGames is Json { is_saved = true }

// No player counts this high, and counting on from a damaged number could overflow.
const count_limit = 1 << 53

pub fn read_games(text: Str) -> KeptGames? {
  saved = try json.try_decode<RawGames>(text)
  var games = KeptGames {}
  for entry in saved.latest {
    alone = json.try_decode<KeptGames>(json.encode(RawGames { latest: [entry] })) else continue
    for valley, game in take alone.latest {
      if max(game.move_number, game.recency) < count_limit {
        games.add(Bookmark { ..game, valley })
      }
    }
  }

  games
}

pub fn KeptGames.game_in(self, valley: Int) -> Bookmark {
  @latest.get(valley) else Bookmark { valley }
}

// Keeps a game, unless it was never moved, or its valley has been moved in since.
pub fn KeptGames.add(edit self, game: Bookmark) {
  spec kept = (old @latest).get(game.valley)
  claim @latest.get(game.valley) == match kept {
    _ if game.owner != :player => kept
    some(other) => some(if game.move_number > other.move_number { game } else { other })
    none => if game.move_number <= 0 and game.climates.is_empty() { none } else { some(game) }
  }

  // No game is lost or changed, except by a later move in its own valley.
  claim every valley, before in old @latest {
    @latest.get(valley) == some(before)
      or (valley == game.valley and game.move_number > before.move_number)
  }

  // No other valley is given a game.
  claim every valley, _ in @latest { valley == game.valley or (old @latest).has(valley) }

  // A link can neither replace a game of the player's nor pass for one.
  claim if game.owner != :player { identical(self, old self) }

  if game.owner != :player { return }
  is_later = match @latest.get(game.valley) {
    some(other) => game.move_number > other.move_number
    none => game.move_number > 0 or not game.climates.is_empty()
  }

  if is_later { @latest[game.valley] = game }
}

// The game for a new tab, given the most recent bookmark. In an old save that can be behind its
// valley's kept game, or be a link's.
pub fn KeptGames.for_new_tab(self, recent: Bookmark, puzzle: Puzzle) -> Bookmark {
  spec own = @game_in(recent.valley)
  claim if own.is_unfinished(puzzle) { result == own }

  // Nor is it ever an older game than the kept one, or a link's.
  claim result == own
    or (result == recent and recent.move_number >= own.move_number and recent.owner == :player)

  kept = @game_in(recent.valley)
  if kept.is_unfinished(puzzle)
      or kept.move_number > recent.move_number
      or recent.owner != :player {
    kept
  } else {
    recent
  }
}

// The valleys from a number on that are solved or begun.
pub fn visited_valleys(records: Records, games: KeptGames, from: Int) -> List<Int> {
  claim every valley: Int {
    result.has(valley)
      == (valley >= from
        and (records.best.has(valley) or not games.game_in(valley).climates.is_empty()))
  }

  claim every i in 1..result.size { result[i - 1] < result[i] }

  var valleys = Set<Int>()
  for valley, _ in records.best {
    invariant every it: Int {
      valleys.has(it) == (it >= from and records.best.has(it) and not _rest.has(it))
    }

    if valley >= from { valleys.add(valley) }
  }

  for valley, game in games.latest {
    invariant every it: Int {
      valleys.has(it)
        == (it >= from
          and (records.best.has(it)
            or (not games.game_in(it).climates.is_empty() and not _rest.has(it))))
    }

    if valley >= from and not game.climates.is_empty() { valleys.add(valley) }
  }

  valleys.keys().sorted()
}
