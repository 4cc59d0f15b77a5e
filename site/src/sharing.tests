import tasks
import test_tabs { BrowserTab, css, open_tab, wait }
import ./measuring { fixtures_of, is_in_window }
import ./playing {
  century_numbered, description_in, hint_in, message_in, open_game, open_saved, open_valley,
  play_centuries, tally_in, timeline_in,
}

with test_tabs

const site = "https://page.test"

// Presses Share, and gives what it copied, less the site's name.
fn shared_from(tab: BrowserTab) -> Text {
  tab.click("Share")
  tab.copied()?.strip_prefix(site) else panic("no address on this site was copied")
}

test "Share copies every century while looking back, and its message goes at a look" {
  tab = open_valley("The Trident")
  play_centuries(tab, "SMWMSWMS")
  tab.click(century_numbered(5))
  expect shared_from(tab) == "/?valley=12&run=SMWMSWMS"
  expect message_in(tab) == "Link copied." and timeline_in(tab) == "SMWMSWMS, before 5"
  tab.press("right")
  expect message_in(tab) == ""
}

test "a link has the game as it is now, and nothing else from the address that was opened" {
  tab = open_game(address: "/?from=mail&run=sw&valley=500#top")
  expect shared_from(tab) == "/?valley=500&run=SW"
  play_centuries(tab, "M")
  expect message_in(tab) != "Link copied." and shared_from(tab) == "/?valley=500&run=SWM"
  tab.visit("/?valley=1000000&run=")
  expect shared_from(tab) == "/?valley=1000000"
}

test "a link that's copied opens the same game in a friend's browser" {
  (valley, letters) = each((1, ""), (1, "SSW"), (12, "SSWMSWMSSS"), (777, "MSWWM"))
  tab = open_game(address: "/?valley={valley}")
  play_centuries(tab, letters)
  friend = open_tab(shared_from(tab), browser: "friend")
  expect friend.texts(css(".eyebrow")) == ["Valley {valley}"]
  expect timeline_in(friend) == "{letters}, now" and description_in(friend) == description_in(tab)
}

test "Share is off beyond 1,000 centuries" {
  set_time_limit(120s)
  link = "/?valley=2&run={"W".repeat(1000)}"
  tab = open_game(address: link)
  tab.press("3")
  expect tally_in(tab) == "1001 used, par 5" and tab.is_disabled("Share")
  tab.press("left")
  expect tab.is_disabled("Share")
  tab.press("z")
  expect shared_from(tab) == link
}

test "Share is off beyond valley 1,000,000" {
  tab = open_saved(1_000_001, "")
  expect tab.texts(css(".eyebrow")) == ["Valley 1000001"] and tab.is_disabled("Share")
}

test "Share and Hint each take the strip from the other, and from a warning" {
  tab = open_game(address: "/?valley=1&run=SSS")
  warning = message_in(tab)
  for _ in 0..2 {
    tab.click("Share")
    expect message_in(tab) == "Link copied."
    expect hint_in(tab) == "There's no way from here. Change century 3."
  }

  tab.click("Share")
  for key in ["z", "y"] { tab.press(key) }
  expect message_in(tab) == warning and warning.starts_with("The granite has missed")
}

// A browser that takes a second to answer.
type SlowCopier { is_willing: Bool }

SlowCopier is Copier {
  fn write(self, _text: Str) -> Copier.write {
    _ = tasks.sleep(1s)
    if @is_willing { :copied } else { :refused }
  }
}

test "a link that the browser won't copy is shown, ready to copy, until the game moves on"
    with Copier = SlowCopier { is_willing: false } {
  tab = open_game(address: "/?valley=12&run=sm")
  for _ in 0..2 {
    tab.click("Share")
    wait(2s)
    expect message_in(tab) == "Copy this link:" and tab.is_focused("Copy this link:")
    expect tab.value("Copy this link:") == "{site}/?valley=12&run=SM"
  }

  tab.press("3")
  expect timeline_in(tab) == "SMW, now" and tab.count(css("#link")) == 0
}

test "a copy that ends after the game has moved on brings no message"
    with Copier = SlowCopier { is_willing: true } {
  tab = open_game()
  has_moved = each(false, true)
  tab.click("Share")
  if has_moved { tab.press("1") }
  wait(2s)
  expect message_in(tab) == (if has_moved { "" } else { "Link copied." })
}

test "on a phone, Share is in view and works by touch" {
  set_time_limit(120s)
  (width, height) = each((320, 568), (667, 375), (280, 568))
  tab = open_game(window: (width, height), has_touch_screen: true)
  expect is_in_window(tab, "Share", width, height)
  tab.tap("Share")
  expect tab.copied() == "{site}/?valley=1" and message_in(tab) == "Link copied."
  expect is_in_window(tab, css(".notice p"), width, height)
}

test "in a window of any shape, the longest link to copy by hand covers and moves nothing"
    with Copier = SlowCopier { is_willing: false } {
  set_time_limit(5m)
  tab = open_game(address: "/?valley=2&run={"W".repeat(1000)}", has_touch_screen: each(false, true))
  tab.set_frame_rate(2)
  for (width, height) in [(280, 568), (320, 568), (667, 375), (768, 1024), (1700, 1000)] {
    tab.resize(width, height)
    for key in ["left", "end"] { tab.press(key) }
    before = fixtures_of(tab)
    tab.click("Share")
    wait(2s)
    field = tab.bounding_box("Copy this link:")
    expect (width, fixtures_of(tab)) == (width, before)
    expect is_in_window(tab, "Copy this link:", width, height)
    expect not before.any(it => it.overlaps(field))
    expect tab.value("Copy this link:") == "{site}/?valley=2&run={"W".repeat(1000)}"
  }
}
