// Three tabs take random steps, against a model of whose each game is and what's kept.
import random { Rng }
import test_tabs { BrowserTab, css, wait }
import ../campaign { levels }
import ../century { Climate }
import ../description { describe }
import ../game { Game }
import ../model { wins_in }
import ../playing {
  climates_of, games_saved_in, letters_of, losing_saves, open_game, pick_valley, records_saved_in,
  screen_in, unfinished_in,
}
import ../session { Move, Session, make_in }

with test_tabs

// A friend's game is `tried` once a century has been played or edited in it, unless that kept it.
type Whose = mine | friends | tried

data Screen { valley: Int, session: Session, whose: Whose, is_edited: Bool = false }

// `behind` and `ahead` have the games that Back and Forward lead to.
data Seat { tab: BrowserTab, screen: Screen, behind: List<Screen> = [], ahead: List<Screen> = [] }

data Browser {
  seats: List<Seat>,
  // The centuries of the player's own game that was last moved in each valley.
  kept: Map<Int, List<Climate>> = Map(),
  best: Map<Int, Int> = Map(),
  // The player's own game that was last moved or chosen, in any tab.
  last: Screen = opened(1, [], :mine),
}

fn opened(valley: Int, climates: [Climate], whose: Whose) -> Screen {
  var session = Session { climates }
  session.make(:reload, false)
  Screen { valley, session, whose }
}

fn Screen.is_won(self) -> Bool { wins_in(levels[@valley - 1], @session.climates) }

fn up_to_win(valley: Int, run: [Climate]) -> List<Climate> {
  for size in 0..run.size {
    if wins_in(levels[valley - 1], run[..size]) { return run[..size] }
  }

  run
}

fn Browser.unfinished(self, valley: Int) -> List<Climate> {
  climates = @kept.get(valley) else return []
  if wins_in(levels[valley - 1], climates) { [] } else { climates }
}

// Follows a move that has changed a tab's centuries.
fn Browser.note_move(edit self, number: Int, is_century: Bool) {
  has_own = not @unfinished(@seats[number].screen.valley).is_empty()
  edit screen = @seats[number].screen
  if is_century and screen.whose != :mine {
    screen.whose = if has_own { :tried } else { :mine }
  }

  Screen { valley, session, whose, .. } = copy screen
  if whose == :mine {
    @kept[valley] = session.climates
    @last = opened(valley, session.climates, :mine)
  }

  if whose != :friends and screen.is_won() {
    @best[valley] = min(session.climates.size, @best.get(valley) else 99)
  }
}

// Each step from here on is taken both on the page and in the model.
fn Browser.make(edit self, number: Int, move: Move) {
  Seat { tab, screen, .. } = copy @seats[number]
  make_in(tab, move)

  // Undo and Redo go to an edit's own moment, and the model knows only the end.
  if screen.is_edited and move is :undo | :redo { tab.press("end") }
  @seats[number].screen.session.make(move, screen.is_won())
  if @seats[number].screen.session.climates != screen.session.climates {
    @note_move(number, move is :century(_))
  }
}

fn Browser.remove_first(edit self, number: Int) {
  Seat { tab, screen, .. } = copy @seats[number]
  if screen.session.climates.is_empty() { return }
  for key in ["home", "delete", "end"] { tab.press(key) }
  @seats[number].screen.session.go_to(up_to_win(screen.valley, screen.session.climates[1..]))
  @seats[number].screen.is_edited = true
  @note_move(number, true)
}

fn Browser.choose(edit self, number: Int, valley: Int) {
  Seat { tab, screen, .. } = copy @seats[number]
  if valley == screen.valley + 1 and screen.is_won() {
    wait(4s)
    tab.click("Next valley")
  } else {
    pick_valley(tab, levels[valley - 1].title)
  }

  climates = @unfinished(valley)
  @last = opened(valley, climates, :mine)
  if (screen.valley, screen.session.climates, screen.whose) != (valley, climates, :mine) {
    @seats[number].screen = @last
  }
}

fn Browser.open_link(edit self, number: Int, valley: Int, climates: [Climate]) {
  edit seat = @seats[number]
  address = "/?valley={valley}&run={letters_of(climates)}"

  // A browser takes the address that's open already as a reload.
  if seat.tab.address() == address { return }
  seat.tab.visit(address)
  seat.behind.push(replace(edit seat.screen, opened(valley, climates, :friends)))
  seat.ahead = []
}

// Chromium has the page in its cache, so the reload shows what it would without.
fn Seat.travel(edit self, is_back: Bool) {
  arrival = (if is_back { @behind.pop() } else { @ahead.pop() }) else return
  left = replace(edit @screen, opened(arrival.valley, arrival.session.climates, arrival.whose))
  if is_back { @ahead.push(left) } else { @behind.push(left) }
  if is_back { @tab.back() } else { @tab.forward() }
  @expect_game_shown()
  @tab.reload()
}

fn Browser.replace_tab(edit self, number: Int) {
  @seats[number].tab.close()
  climates = @unfinished(@last.valley)
  screen = if climates.is_empty() { @last } else { opened(@last.valley, climates, :mine) }
  @seats[number] = Seat { tab: open_game(), screen }
}

// A step that reaches only its tab's storage is as good as saved, once the tab is reloaded.
fn Browser.step_unsaved(edit self, number: Int, edit rng: Rng) {
  tab = copy @seats[number].tab
  losing_saves(tab, ["glacier.games", "glacier.bookmark", "glacier.records"], () => {
    if rng.chance(0.5) { @choose(number, 1 + rng.below(2)) } else { @make(number, :century(:warm)) }
  })

  @make(number, :reload)
}

fn Seat.expect_game_shown(self) {
  (level, climates) = (levels[@screen.valley - 1], @screen.session.climates)
  var replay = Game(level.puzzle())
  for climate in climates { replay.choose(climate) }
  expect screen_in(@tab) == [
    "{level.title}: {letters_of(climates)}, now",
    "{climates.size} used, par {level.par}",
    describe(level, replay.glacier),
  ]
}

fn Browser.expect_on_screens(self) {
  for seat in @seats {
    seat.expect_game_shown()
    expect seat.tab.is_disabled("Undo") == seat.screen.session.behind.is_empty()
    expect seat.tab.is_disabled("Redo") == seat.screen.session.ahead.is_empty()
  }
}

fn Browser.expect_in_storage(self) {
  tab = @seats[0].tab
  games = games_saved_in(tab)
  for valley in 1..=3 {
    expect games.game_in(valley).climates == (@kept.get(valley) else [])
  }

  expect records_saved_in(tab).best == @best
}

fn Browser.expect_in_picker(self, tab: BrowserTab) {
  expect unfinished_in(tab) == levels[..3].filter_map(level => {
    used = @unfinished(level.id).size
    if used > 0 { "{level.id}. {level.title}: {used} used" } else { none }
  })

  tab.click("Valleys")
  expect tab.texts(css(".record small"))[..3] == levels[..3].map(level => {
    @best.get(level.id).map(best => "Best {best}, par {level.par}") else "Par {level.par}"
  })

  tab.click("Close")
}

// Plain play is spread over all the tabs and three valleys, so that tabs fall behind.
fn Browser.play_at_random(edit self, edit rng: Rng) {
  number = rng.below(3)
  (snowy, warm) = (Move.century(:snowy), Move.century(:warm))
  match rng.below(12) {
    0..=3 => @choose(number, 1 + rng.below(3))
    4..=6 => @make(number, :century(Climate.all[rng.below(3)]))
    7..=10 => @make(number, [Move.undo, :redo, :start_over, :reload][rng.below(4)])
    // This wins the first valley.
    else => for move in [Move.start_over, snowy, snowy, warm] { @make(number, move) }
  }
}

// Links, Back and lost saves keep mostly to one tab and one valley, so that they run into each
// other.
fn Browser.browse_at_random(edit self, edit rng: Rng) {
  number = if rng.chance(0.75) { 0 } else { 1 }
  valley = if rng.chance(0.8) { 1 } else { 2 }
  match rng.below(22) {
    0..=2 => @make(number, :century(Climate.all[rng.below(3)]))
    3 => @remove_first(number)
    4 => for move in [Move.undo, :redo] { @make(number, move) }
    5..=7 => @make(number, [Move.undo, :redo, :start_over][rng.below(3)])
    8 => @make(number, :reload)
    9 => @choose(number, valley)
    10..=13 => @seats[number].travel(@seats[number].ahead.is_empty() or rng.chance(0.3))
    14 | 15 => @replace_tab(1)
    16 | 17 => {
      @step_unsaved(number, edit rng)
      @replace_tab(1)
    }
    // The player's own game can come back by a link too, with or without another century.
    18 => {
      run = @unfinished(valley) + climates_of(["", "W"][rng.below(2)])
      @open_link(number, valley, up_to_win(valley, run))
    }
    // In the first valley these are won, or a century or an edit from it.
    else => @open_link(number, valley, climates_of(["SSW", "SS", "SSSW", ""][rng.below(4)]))
  }
}

// Compares the page with the model after each of 50 steps.
fn take_random_steps(seed: Int, take_step: fn(edit Browser, edit Rng)) {
  var rng = random.new(seed)
  var browser = Browser {
    seats: List.filled_by(3, _ => Seat { tab: open_game(), screen: opened(1, [], :mine) }),
  }

  for step in 0..50 {
    take_step(edit browser, edit rng)
    browser.expect_on_screens()
    browser.expect_in_storage()

    // The picker is slow to open, so the tabs take it in turns.
    if step % 3 == 1 { browser.expect_in_picker(browser.seats[step / 3 % 3].tab) }
  }
}

test "however the tabs play, choose valleys and reload, the page agrees with the model" {
  set_time_limit(5m)
  take_random_steps(each(0..6), (browser, rng) => browser.play_at_random(edit rng))
}

test "however the tabs open links, go Back, lose saves and close, the page agrees with the model" {
  set_time_limit(5m)
  take_random_steps(each(0..4), (browser, rng) => browser.browse_at_random(edit rng))
}

test "when those two kinds of step are mixed, the page agrees with the model" {
  set_time_limit(5m)
  take_random_steps(each(6..8), (browser, rng) => {
    if rng.chance(0.4) {
      browser.play_at_random(edit rng)
    } else {
      browser.browse_at_random(edit rng)
    }
  })
}
