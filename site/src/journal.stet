// What's kept from one visit to the next.
import json { Json, RawJson }
import ./century { Climate }
import ./game { Game }
import ./glacier { Glacier }
import ./puzzle { Puzzle }

// The fewest centuries in which each valley has been solved, by the valley's id.
pub data Records { best: Map<Int, Int> = Map() }
Records is Json { is_saved = true }

pub fn Records.add(edit self, valley: Int, centuries: Int) {
  claim @best.get(valley) == some(min(centuries, old @best.get(valley) else centuries))

  // A record is never lost, and never gets worse.
  claim every other, best in old @best { @best.get(other) is some(now) and now <= best }

  // No other valley is given a record that it hasn't earned.
  claim every other, best in @best { other == valley or (old @best).get(other) == some(best) }

  @best[valley] = min(centuries, @best.get(valley) else centuries)
}

// Each entry of a save is read as if it were the only one, so one that's damaged costs only itself.
data RawRecords is Json { best: List<RawJson> = [] }
data RawGames is Json { latest: List<RawJson> = [] }

pub fn read_records(text: Str) -> Records? {
  claim if result is some(records) {
    every _, best in records.best { best >= 1 }
  }

  saved = try json.try_decode<RawRecords>(text)
  var records = Records {}
  for entry in saved.best {
    alone = json.try_decode<Records>(json.encode(RawRecords { best: [entry] })) else continue
    for valley, centuries in alone.best {
      if centuries >= 1 { records.add(valley, centuries) }
    }
  }

  records
}

pub fn Records.first_unsolved(self, from: Int) -> Int {
  claim result >= from and not @best.has(result)
  claim every passed in from..result { @best.has(passed) }

  var valley = from
  while @best.has(valley) { valley += 1 }
  valley
}

// A game, as it's saved. A valley's moves are numbered from 1, in whichever tabs they're made, and
// `move` is the one that left the game like this. An old save has no such number.
pub data Bookmark {
  valley: Int = 1,
  climates: List<Climate> = [],
  move: Int = 0,
  // A game that came by a link is someone else's, until it becomes its valley's kept game.
  is_borrowed: Bool = false,
  // Whether the player has played or edited a century in such a game.
  is_tried: Bool = false,
  // Each move in a game of the player's own, and each choice of a valley, is a turn. These are
  // numbered from 1 too, through all the valleys, and this is the game's last.
  turn: Int = 0,
}

Bookmark is Json

pub fn Bookmark.can_earn_record(self) -> Bool { not @is_borrowed or @is_tried }

// A game is unfinished if it has centuries and isn't won.
pub fn Bookmark.is_unfinished(self, puzzle: Puzzle) -> Bool {
  claim result
    == (not @climates.is_empty() and every played in 0..=@climates.size {
      not puzzle.is_won_by(Glacier(puzzle.start), @climates[..played])
    })

  not Game.taken_up(puzzle, @climates).climates.is_empty()
}

// Notes that a century has been played or edited. Nothing else makes a link's game the player's.
pub fn Bookmark.note_century(edit self, puzzle: Puzzle, games: KeptGames) {
  spec has_own = games.game_in(old @valley).is_unfinished(puzzle)
  claim @is_borrowed == (old @is_borrowed and has_own) and @can_earn_record()
  claim identical(self, Bookmark { ..old self, is_borrowed: @is_borrowed, is_tried: @is_tried })

  @is_borrowed = @is_borrowed and games.game_in(@valley).is_unfinished(puzzle)
  @is_tried = @is_borrowed
}

// The pages of one tab's history, by name. The tab's bookmark has the game of the `latest` page to
// be saved, and `left` has the games of the others.
pub data Pages { latest: Text = "", left: Map<Text, Bookmark> = Map() }
Pages is Json

// The game that a page opens with. One that's new to the tab takes up the tab's own.
pub fn Pages.game_on(self, page: Str, tab_game: Bookmark?) -> Bookmark? {
  if @left.get(page) is some(game) { game } else { tab_game }
}

// Hands the tab's bookmark over to a page, which is about to save its own game there.
pub fn Pages.turn_to(edit self, page: Str, tab_game: Bookmark) {
  claim @latest == page and not @left.has(page)

  // Whatever it saves, the other pages will come back as they were.
  claim old @latest == page or @left.get(old @latest) == some(tab_game)
  claim every other, game in old @left {
    other == page or other == old @latest or @left.get(other) == some(game)
  }

  @left[@latest] = tab_game
  _ = @left.swap_remove(page)
  @latest = page
}

// The game that was last moved in each valley, by the valley's id. One that was won or started over
// stays too, so that a tab which still shows an earlier game can't bring that back.
pub data KeptGames { latest: Map<Int, Bookmark> = Map() }
KeptGames is Json { is_saved = true }

// No player counts this high, and counting on from a damaged number could overflow.
const most_turns = 1 << 53

pub fn read_games(text: Str) -> KeptGames? {
  saved = try json.try_decode<RawGames>(text)
  var games = KeptGames {}
  for entry in saved.latest {
    alone = json.try_decode<KeptGames>(json.encode(RawGames { latest: [entry] })) else continue
    for valley, game in take alone.latest {
      if max(game.move, game.turn) < most_turns { games.add(Bookmark { ..game, valley }) }
    }
  }

  games
}

pub fn KeptGames.game_in(self, valley: Int) -> Bookmark {
  @latest.get(valley) else Bookmark { valley }
}

// Keeps a game, unless it was never moved, or its valley has been moved in since.
pub fn KeptGames.add(edit self, game: Bookmark) {
  spec kept = (old @latest).get(game.valley)
  claim @latest.get(game.valley) == match kept {
    _ if game.is_borrowed => kept
    some(other) => some(if game.move > other.move { game } else { other })
    none => if game.move <= 0 and game.climates.is_empty() { none } else { some(game) }
  }

  // No game is lost or changed, except by a later move in its own valley.
  claim every valley, before in old @latest {
    @latest.get(valley) == some(before) or (valley == game.valley and game.move > before.move)
  }

  // No other valley is given a game.
  claim every valley, _ in @latest { valley == game.valley or (old @latest).has(valley) }

  // A link can neither replace a game of the player's nor pass for one.
  claim if game.is_borrowed { identical(self, old self) }

  if game.is_borrowed { return }
  is_later = match @latest.get(game.valley) {
    some(other) => game.move > other.move
    none => game.move > 0 or not game.climates.is_empty()
  }

  if is_later { @latest[game.valley] = game }
}

// The game for a new tab, given the bookmark of the last turn. In an old save that can be behind
// its valley's kept game, or be a link's.
pub fn KeptGames.for_new_tab(self, last: Bookmark, puzzle: Puzzle) -> Bookmark {
  spec own = @game_in(last.valley)
  claim if own.is_unfinished(puzzle) { result == own }

  // Nor is it ever an older game than the kept one, or a link's.
  claim result == own or (result == last and last.move >= own.move and not last.is_borrowed)

  kept = @game_in(last.valley)
  if kept.is_unfinished(puzzle) or kept.move > last.move or last.is_borrowed { kept } else { last }
}

// The valleys from a number on that are solved or begun.
pub fn visited_valleys(records: Records, games: KeptGames, from: Int) -> List<Int> {
  claim every valley: Int {
    result.has(valley)
      == (valley >= from
        and (records.best.has(valley) or not games.game_in(valley).climates.is_empty()))
  }

  claim every i in 1..result.size { result[i - 1] < result[i] }

  var valleys = Set<Int>()
  for valley, _ in records.best {
    invariant every it: Int {
      valleys.has(it) == (it >= from and records.best.has(it) and not _rest.has(it))
    }

    if valley >= from { valleys.add(valley) }
  }

  for valley, game in games.latest {
    invariant every it: Int {
      valleys.has(it)
        == (it >= from
          and (records.best.has(it)
            or (not games.game_in(it).climates.is_empty() and not _rest.has(it))))
    }

    if valley >= from and not game.climates.is_empty() { valleys.add(valley) }
  }

  valleys.keys().sorted()
}
