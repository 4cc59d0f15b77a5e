// Helpers for the page tests.
import json
import test_tabs { BrowserTab, TestColor, css, open_blank_tab, wait }
import ./campaign { levels }
import ./century { Climate }
import ./chart { Chart }
import ./journal { Bookmark, KeptGames, Records }
import ./point { Point, point }
import ./terrain { bleed }

// Sound needs a real browser, and most tests are quicker without one.
fn load(tab: BrowserTab, address: Str) -> BrowserTab {
  tab.store(:local, "glacier.sound", "false")
  tab.visit(address)
  tab.set_frame_rate(10)
  tab
}

pub fn open_game(
  address: Str = "/",
  window: (Int, Int)? = none,
  has_touch_screen: Bool = false,
) -> BrowserTab {
  tab = open_blank_tab()
  if has_touch_screen { tab.add_touch_screen() }
  if window is some((width, height)) { tab.resize(width, height) }
  load(tab, address)
}

// Opens the page with this text stored under each key, and nothing under one that's left out.
pub fn open_with_saves(
  records: Str? = none,
  games: Str? = none,
  shared_bookmark: Str? = none,
  tab_bookmark: Str? = none,
  address: Str = "/",
) -> BrowserTab {
  tab = open_blank_tab()
  tab.store(:local, "glacier.records", records)
  tab.store(:local, "glacier.games", games)
  tab.store(:local, "glacier.bookmark", shared_bookmark)
  tab.store(:tab, "glacier.tab", tab_bookmark)
  load(tab, address)
}

// Opens a game from a save, which is quicker than playing a long one.
pub fn open_saved(valley: Int, letters: Str) -> BrowserTab {
  open_with_saves(tab_bookmark: json.encode(Bookmark { valley, climates: climates_of(letters) }))
}

pub fn open_valley(title: Str) -> BrowserTab {
  tab = open_game()
  pick_valley(tab, title)
  tab
}

pub fn climates_of(letters: Str) -> List<Climate> {
  letters.bytes.map(letter => Climate.all["SMW".bytes.find(letter) else panic("no such century")])
}

pub fn letters_of(climates: [Climate]) -> Text {
  climates.map(climate => climate.label.first_bytes(1)).join("")
}

// Clicks a century for each letter of a text such as "SSW", and waits for the ice to stop.
pub fn play_centuries(tab: BrowserTab, letters: Str) {
  for letter in letters.chars {
    tab.click(match letter {
      'S' => "Snowy century"
      'M' => "Mild century"
      else => "Warm century"
    })
  }

  // The pointer is moved off the buttons, so that the map shows no forecast.
  tab.hover(css("h1"))
  wait(4s)
}

// The color of one of the map's canvases, at a point in the map's own units.
pub fn color_on(tab: BrowserTab, canvas: Str, at: Point) -> TestColor {
  scale = tab.bounding_box(css(canvas)).width / (1080.0 + 2.0 * bleed)
  tab.color_at(css(canvas), (at.x + bleed) * scale, (at.y + bleed) * scale)
}

// The cells of a valley that the map paints as ice. It looks beside the middle, where boulders sit.
pub fn painted_ice(tab: BrowserTab, valley: Int) -> List<Int> {
  centers = Chart(levels[valley - 1], false).centers
  List.filled_by(centers.size, cell => cell).filter(cell => {
    color = color_on(tab, "#scene", centers[cell] + point(0.0, 19.0))
    color.a == 255 and color.b > 205 and color.b > color.r + 5
  })
}

pub fn pick_valley(tab: BrowserTab, title: Str) {
  tab.click("Valleys")
  tab.click(title)
}

// What the picker says of each unfinished game, as in "2. The Conveyor: 2 used".
pub fn unfinished_in(tab: BrowserTab) -> List<Text> {
  tab.click("Valleys")
  (titles, counts) = (tab.texts(css(".valley:has(.used) strong")), tab.texts(css(".valley .used")))
  tab.click("Close")
  List.filled_by(titles.size, tile => "{titles[tile]}: {counts[tile]}")
}

// What the picker says of a valley's record, as in "Best 5, par 3" or "Par 3".
pub fn record_in(tab: BrowserTab, valley: Int) -> Text {
  tab.click("Valleys")
  record = tab.texts(css("#record-{valley} small")).join("")
  tab.click("Close")
  record
}

// The picker's count of stars, as in "3 of 36 stars".
pub fn earned_in(tab: BrowserTab) -> Text {
  tab.click("Valleys")
  earned = tab.texts(css(".earned-stars")).join("")
  tab.click("Close")
  earned
}

pub fn tally_in(tab: BrowserTab) -> Text { tab.texts(css(".tally")).join("") }

pub fn description_in(tab: BrowserTab) -> Text {
  tab.attribute(css("#scene"), "aria-label") else panic("the map has no description")
}

// The description, less what it says of the game's end while looking back.
pub fn moment_described_in(tab: BrowserTab) -> Text {
  description_in(tab)
    .split('.')
    .list()
    .filter(it => not it.starts_with(" It ends up at "))
    .join(".")
}

pub fn message_in(tab: BrowserTab) -> Text { tab.texts(css(".notice p")).join("") }

pub fn hint_in(tab: BrowserTab) -> Text {
  tab.click("Hint")
  message_in(tab)
}

// A century's button in the timeline.
pub fn century_numbered(number: Int) -> Text { css("#century-{number} button") }

// The timeline's centuries and the moment that it marks, as in "SMW, before 2" or "SMW, now".
pub fn timeline_in(tab: BrowserTab) -> Text {
  var letters = List.filled(tab.count(css("#run button")), "?")
  for climate in Climate.all {
    for number in tab.texts(css("#run .{climate.name}")) {
      letters[(number.to_int() else panic("no number")) - 1] = climate.label.first_bytes(1)
    }
  }

  marked = tab.texts(css(".timeline [aria-current=true]")).join(" and ")
  "{letters.join("")}, {if marked == "Now" { "now" } else { "before {marked}" }}"
}

// The valley and its timeline, as in "The Trident: SM, now".
pub fn game_in(tab: BrowserTab) -> Text { "{tab.texts(css("h2")).join("")}: {timeline_in(tab)}" }

// The game, its count of centuries and its map, to compare one tab with another.
pub fn screen_in(tab: BrowserTab) -> List<Text> {
  [game_in(tab), tally_in(tab), description_in(tab)]
}

pub fn games_saved_in(tab: BrowserTab) -> KeptGames {
  json.decode<KeptGames>(tab.stored(:local, "glacier.games") else "\{}")
}

pub fn records_saved_in(tab: BrowserTab) -> Records {
  json.decode<Records>(tab.stored(:local, "glacier.records") else "\{}")
}

// Takes some steps, and then puts these keys of the shared storage back, as if it had had no room.
pub fn losing_saves(tab: BrowserTab, keys: [Str], steps: fn()) {
  before = keys.map(key => tab.stored(:local, key))
  steps()
  for number, key in keys { tab.store(:local, key, before[number]) }
}
