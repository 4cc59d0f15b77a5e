// Random visits to the page, against a model of whose each game is and what's kept.
import random { Rng }
import test_tabs { BrowserTab, css }
import ./campaign { levels }
import ./century { Climate }
import ./play { Move, Session, make_in, wins_in }
import ./playing {
  climates_of, games_saved_in, letters_of, losing_saves, open_game, pick_valley, records_saved_in,
  timeline_in,
}

with test_tabs

// A link's game is `tried` once a century has been played or edited in it, unless that kept it.
type Owner = player | friend | tried

data Screen { valley: Int, session: Session, owner: Owner }

// `behind` and `ahead` have the games that Back and Forward lead to.
data Seat { tab: BrowserTab, screen: Screen, behind: List<Screen> = [], ahead: List<Screen> = [] }

data Visits {
  seats: List<Seat>,
  kept: Map<Int, List<Climate>> = Map(),
  best: Map<Int, Int> = Map(),
  // The player's own game that was last moved or chosen, in any tab.
  last: Screen = opened(1, [], :player),
}

fn opened(valley: Int, climates: [Climate], owner: Owner) -> Screen {
  var session = Session { climates }
  session.make(:reload, false)
  Screen { valley, session, owner }
}

fn up_to_win(valley: Int, run: [Climate]) -> List<Climate> {
  for size in 0..run.size {
    if wins_in(valley, run[..size]) { return run[..size] }
  }

  run
}

fn Visits.unfinished(self, valley: Int) -> List<Climate> {
  climates = @kept.get(valley) else return []
  if wins_in(valley, climates) { [] } else { climates }
}

// Follows a move that has changed a tab's centuries.
fn Visits.note_move(edit self, number: Int, is_century: Bool) {
  has_own = not @unfinished(@seats[number].screen.valley).is_empty()
  edit screen = @seats[number].screen
  if is_century and screen.owner != :player {
    screen.owner = if has_own { :tried } else { :player }
  }

  Screen { valley, session, owner } = copy screen
  if owner == :player {
    @kept[valley] = session.climates
    @last = opened(valley, session.climates, :player)
  }

  if owner != :friend and wins_in(valley, session.climates) {
    @best[valley] = min(session.climates.size, @best.get(valley) else 99)
  }
}

fn Visits.make(edit self, number: Int, move: Move) {
  Seat { tab, screen, .. } = copy @seats[number]
  make_in(tab, move)
  tab.press("end")
  @seats[number].screen.session.make(move, wins_in(screen.valley, screen.session.climates))
  if @seats[number].screen.session.climates != screen.session.climates {
    @note_move(number, move is :century(_))
  }
}

fn Visits.remove_first(edit self, number: Int) {
  Seat { tab, screen, .. } = copy @seats[number]
  if screen.session.climates.is_empty() { return }
  for key in ["home", "delete", "end"] { tab.press(key) }
  @seats[number].screen.session.go_to(up_to_win(screen.valley, screen.session.climates[1..]))
  @note_move(number, true)
}

fn Visits.choose(edit self, number: Int, valley: Int) {
  Seat { tab, screen, .. } = copy @seats[number]
  pick_valley(tab, levels[valley - 1].title)
  climates = @unfinished(valley)
  @last = opened(valley, climates, :player)
  if (screen.valley, screen.session.climates, screen.owner) != (valley, climates, :player) {
    @seats[number].screen = opened(valley, climates, :player)
  }
}

fn Visits.open_link(edit self, number: Int, valley: Int, climates: [Climate]) {
  edit seat = @seats[number]
  address = "/?valley={valley}&run={letters_of(climates)}"

  // A browser takes the address that's open already as a reload.
  if seat.tab.address() == address { return }
  seat.tab.visit(address)
  seat.behind.push(replace(edit seat.screen, opened(valley, climates, :friend)))
  seat.ahead = []
}

// Chromium has the page in its cache, so the reload shows what it would without.
fn Seat.travel(edit self, is_back: Bool) {
  arrival = (if is_back { @behind.pop() } else { @ahead.pop() }) else return
  left = replace(edit @screen, opened(arrival.valley, arrival.session.climates, arrival.owner))
  if is_back { @ahead.push(left) } else { @behind.push(left) }
  if is_back { @tab.back() } else { @tab.forward() }
  @expect_on_screen()
  @tab.reload()
}

fn Visits.replace_tab(edit self, number: Int) {
  @seats[number].tab.close()
  climates = @unfinished(@last.valley)
  screen = if climates.is_empty() { @last } else { opened(@last.valley, climates, :player) }
  @seats[number] = Seat { tab: open_game(), screen }
}

// A step that reaches only its tab's own storage is as good as saved, once the tab is reloaded.
fn Visits.step_unsaved(edit self, number: Int, edit rng: Rng) {
  tab = copy @seats[number].tab
  losing_saves(tab, ["glacier.games", "glacier.bookmark", "glacier.records"], () => {
    if rng.chance(0.5) { @choose(number, 1 + rng.below(2)) } else { @make(number, :century(:warm)) }
  })

  @make(number, :reload)
}

fn Visits.step_at_random(edit self, edit rng: Rng) {
  number = if rng.chance(0.75) { 0 } else { 1 }
  valley = if rng.chance(0.8) { 1 } else { 2 }
  match rng.below(22) {
    0..=2 => @make(number, :century(Climate.all[rng.below(3)]))
    3 => @remove_first(number)
    4 => for move in [Move.undo, :redo] { @make(number, move) }
    5..=7 => @make(number, [Move.undo, :redo, :start_over][rng.below(3)])
    8 => @make(number, :reload)
    9 => @choose(number, valley)
    10..=13 => @seats[number].travel(@seats[number].ahead.is_empty() or rng.chance(0.3))
    14 | 15 => @replace_tab(1)
    16 | 17 => {
      @step_unsaved(number, edit rng)
      @replace_tab(1)
    }
    // The player's own game can come back by a link too, with or without another century.
    18 => {
      run = @unfinished(valley) + climates_of(["", "W"][rng.below(2)])
      @open_link(number, valley, up_to_win(valley, run))
    }
    // In the first valley these are won, or a century or an edit from it.
    else => @open_link(number, valley, climates_of(["SSW", "SS", "SSSW", ""][rng.below(4)]))
  }
}

fn Seat.expect_on_screen(self) {
  expect @tab.texts(css("h2")) == [levels[@screen.valley - 1].title]
  expect timeline_in(@tab) == "{letters_of(@screen.session.climates)}, now"
}

fn Visits.expect_on_page(self) {
  for seat in @seats { seat.expect_on_screen() }
  tab = @seats[0].tab
  games = games_saved_in(tab)
  for valley in [1, 2] {
    expect games.game_in(valley).climates == (@kept.get(valley) else [])
  }

  expect records_saved_in(tab).best == @best
}

test "whatever two tabs do, the screens, kept games and records are where a model has them" {
  set_time_limit(5m)
  var rng = random.new(each(0..4))
  var visits = Visits {
    seats: List.filled_by(2, _ => Seat { tab: open_game(), screen: opened(1, [], :player) }),
  }

  for _ in 0..50 {
    visits.step_at_random(edit rng)
    visits.expect_on_page()
  }
}
