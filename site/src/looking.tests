// Looking back through a game, on the page.
import test_tabs { BrowserTab, css, wait }
import ./playing {
  moment_described_in, hint_in, open_game, open_valley, painted_ice, pick_valley, play_centuries,
  tally_in,
}

with test_tabs

// All that the page says of the moment shown.
fn words_in(tab: BrowserTab) -> List<Text> {
  tab.texts(css(".rocks li, .routes li, .routes .taken span, .ledger dd, .notice p, #result"))
    + [moment_described_in(tab)]
}

test "each moment is shown as it was when it was played, in a game that's won or lost" {
  set_time_limit(120s)
  letters = each("SMWMSWMSSS", "SSSSSSWWSM")
  tab = open_valley("The Trident")
  var seen: List<List<Text>> = [words_in(tab)]
  for century in 0..10 {
    play_centuries(tab, letters[century..century + 1])
    seen.push(words_in(tab))
  }

  // Each way has one press too many.
  for moment in reverse -1..10 {
    tab.press("left")
    expect words_in(tab) == seen[max(moment, 0)] and tally_in(tab) == "10 used, par 10"
  }

  for moment in 1..=11 {
    tab.press("right")
    expect words_in(tab) == seen[min(moment, 10)]
  }
}

test "a look cuts the ice's journey short, and paints the moment at once" {
  set_time_limit(120s)
  tab = open_game()
  for key in ["1", "3", "3", "left", "left"] { tab.press(key) }
  wait(100ms)
  expect painted_ice(tab, 1) == [0, 1, 2, 3, 4, 5, 6, 15]
}

test "an arrow that's held down goes on stepping, but a century's key doesn't" {
  tab = open_game()
  play_centuries(tab, "SSS")
  for key in ["1", "left"] {
    tab.key_down(key)
    for _ in 0..2 { tab.key_repeat(key) }
    tab.key_up(key)
  }

  expect tally_in(tab) == "4 used, par 3" and tab.texts(css(".ledger dd"))[1] == "+2"
}

test "a hint is for the moment shown, and goes only when that changes" {
  tab = open_game()
  play_centuries(tab, "SSW")
  tab.press("home")
  expect hint_in(tab) == "Try a snowy century. From here it takes 3 in all."
  for key in ["left", "home"] { tab.press(key) }
  expect tab.count(css(".notice p")) == 1
  tab.press("right")
  expect tab.count(css(".notice p")) == 0
  tab.press("end")
  expect tab.is_disabled("Hint") and tab.is_visible("Found, after 3 centuries")
}

test "a reload shows the end, and so does opening a valley, even the one that's open" {
  tab = open_game()
  play_centuries(tab, "SM")
  end = words_in(tab)
  tab.press("home")
  titles: List<Text> = each([], ["The First Ride"], ["The Conveyor", "The First Ride"])
  if titles.is_empty() { tab.reload() }
  for title in titles { pick_valley(tab, title) }
  expect words_in(tab) == end
}
