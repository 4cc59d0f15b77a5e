// The game that a reload, Back, Forward or a new tab comes back to.
import random
import test_tabs { BrowserTab, css }
import ../campaign { levels }
import ../playing {
  game_in, open_game, open_valley, pick_valley, play_centuries, screen_in, tally_in, timeline_in,
  unfinished_in,
}

with test_tabs

test "a reload comes back to the same century, which can still be undone" {
  tab = open_valley("Turned Aside")
  play_centuries(tab, "SW")
  tab.reload()
  expect tab.texts(css("h2")) == ["Turned Aside"] and tally_in(tab) == "2 used, par 5"
  tab.click("Undo")
  expect tab.texts(css(".ledger dd")) == ["8", "+2", "−0", "10"]
}

test "a reload comes back to its own tab's game, whatever another tab has played since" {
  first = open_valley("The Trident")
  play_centuries(first, "SMWM")
  _ = open_valley("The Conveyor")
  first.reload()
  expect first.texts(css("h2")) == ["The Trident"]
  expect tally_in(first) == "4 used, par 10"
}

test "Back from a link shows the game that was left, as does a reload, and Forward the link's" {
  set_time_limit(120s)
  tab = open_valley("The Trident")
  play_centuries(tab, "SMWMSWMS")
  tab.visit("/?valley=12&run=WWW")
  tab.back()
  expect game_in(tab) == "The Trident: SMWMSWMS, now"
  tab.reload()
  expect game_in(tab) == "The Trident: SMWMSWMS, now"
  tab.forward()
  expect game_in(tab) == "The Trident: WWW, now"
  tab.close()
  later = open_game()
  expect game_in(later) == "The Trident: SMWMSWMS, now" and tally_in(later) == "8 used, par 10"
}

test "Back through two links that were played in shows each page's game, as does a reload" {
  set_time_limit(120s)
  tab = open_valley("The Trident")
  play_centuries(tab, "SMWM")
  tab.visit("/?valley=12&run=WW")
  play_centuries(tab, "S")
  tab.visit("/?valley=2&run=SS")
  play_centuries(tab, "W")
  for game in ["The Trident: WWS, now", "The Trident: SMWM, now"] {
    tab.back()
    expect game_in(tab) == game
    tab.reload()
    expect game_in(tab) == game
  }

  expect unfinished_in(tab) == ["2. The Conveyor: 3 used", "12. The Trident: 4 used"]
  expect game_in(open_game()) == "The Conveyor: SSW, now"
}

test "a new tab shows the kept game, though R was pressed in a tab that's behind" {
  set_time_limit(120s)
  first = open_valley("The Trident")
  second = open_game()
  play_centuries(second, "SMWMSWMS")
  second.close()
  first.press("r")
  expect tally_in(first) == "0 used, par 10"
  later = open_game()
  expect timeline_in(later) == "SMWMSWMS, now"
  play_centuries(later, "S")
  pick_valley(first, "The Trident")
  expect timeline_in(first) == "SMWMSWMSS, now"
}

test "a new tab opens the valley that was last chosen, which neither a reload nor an idle R is" {
  set_time_limit(120s)
  (first, second) = (open_valley("The Trident"), open_valley("The Conveyor"))
  first.press("r")
  first.reload()
  expect open_game().texts(css("h2")) == ["The Conveyor"]
  pick_valley(first, "The Trident")
  second.reload()
  expect open_game().texts(css("h2")) == ["The Trident"]
}

test "a tab changes only by its own steps, and a new tab opens where the last move or choice was" {
  set_time_limit(120s)
  var rng = random.new(each(0..4)), tabs: List<BrowserTab> = [open_game()]
  var screens: List<List<Text>> = [screen_in(tabs[0])], latest = screen_in(tabs[0])
  for _ in 0..30 {
    number = rng.below(tabs.size)
    tab = copy tabs[number]
    match rng.below(5) {
      0 if tabs.size < 3 => {
        tabs.push(open_game())
        screens.push(latest)
      }
      0 | 1 => tab.reload()
      else => {
        is_choice = rng.chance(0.3)
        if is_choice {
          pick_valley(tab, levels[rng.below(levels.size)].title)
        } else {
          tab.press(["1", "2", "3", "z"][rng.below(4)])
        }

        if is_choice or screen_in(tab) != screens[number] { latest = screen_in(tab) }
        screens[number] = screen_in(tab)
      }
    }

    expect tabs.map(screen_in) == screens
  }
}
