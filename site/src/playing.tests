// Helpers for the page tests.
import json
import test_tabs { BrowserTab, TestColor, css, open_tab, wait }
import ./campaign { levels }
import ./century { Climate }
import ./chart { Chart }
import ./journal { Bookmark }
import ./point { Point, point }
import ./terrain { bleed }

// Sound needs a real browser, and most tests are quicker without one.
pub fn open_game(address: Str = "/") -> BrowserTab {
  tab = open_tab(address)
  tab.store(:local, "glacier.sound", "false")
  tab.set_frame_rate(10)
  tab
}

// Clicks a century for each letter of a text such as "SSW", and waits for the ice to stop.
pub fn play_centuries(tab: BrowserTab, letters: Str) {
  for letter in letters.chars {
    tab.click(match letter {
      'S' => "Snowy century"
      'M' => "Mild century"
      else => "Warm century"
    })
  }

  // The pointer is moved off the buttons, so that the map shows no forecast.
  tab.hover(css("h1"))
  wait(4s)
}

// The color of one of the map's canvases, at a point in the map's own units.
pub fn color_on(tab: BrowserTab, canvas: Str, at: Point) -> TestColor {
  scale = tab.bounding_box(css(canvas)).width / (1080.0 + 2.0 * bleed)
  tab.color_at(css(canvas), (at.x + bleed) * scale, (at.y + bleed) * scale)
}

// The cells of a valley that the map paints as ice. It looks beside the middle, where boulders sit.
pub fn painted_ice(tab: BrowserTab, valley: Int) -> List<Int> {
  centers = Chart(levels[valley - 1], false).centers
  List.filled_by(centers.size, cell => cell).filter(cell => {
    color = color_on(tab, "#scene", centers[cell] + point(0.0, 19.0))
    color.a == 255 and color.b > 205 and color.b > color.r + 5
  })
}

pub fn open_valley(title: Str) -> BrowserTab {
  tab = open_game()
  pick_valley(tab, title)
  tab
}

pub fn pick_valley(tab: BrowserTab, title: Str) {
  tab.click("Valleys")
  tab.click(title)
}

// What the picker says of each unfinished game, as in "2. The Conveyor: 2 used".
pub fn unfinished_in(tab: BrowserTab) -> List<Text> {
  tab.click("Valleys")
  (titles, counts) = (tab.texts(css(".valley:has(.used) strong")), tab.texts(css(".valley .used")))
  tab.click("Close")
  List.filled_by(titles.size, tile => "{titles[tile]}: {counts[tile]}")
}

pub fn tally_in(tab: BrowserTab) -> Text { tab.texts(css(".tally")).join("") }

pub fn description_in(tab: BrowserTab) -> Text {
  tab.attribute(css("#scene"), "aria-label") else panic("the map has no description")
}

// The description, less what it says of the game's end while looking back.
pub fn moment_described_in(tab: BrowserTab) -> Text {
  description_in(tab)
    .split('.')
    .list()
    .filter(it => not it.starts_with(" It ends up at "))
    .join(".")
}

pub fn message_in(tab: BrowserTab) -> Text { tab.texts(css(".notice p")).join("") }

pub fn hint_in(tab: BrowserTab) -> Text {
  tab.click("Hint")
  message_in(tab)
}

pub fn climates_of(letters: Str) -> List<Climate> {
  letters.bytes.map(letter => Climate.all["SMW".bytes.find(letter) else panic("no such century")])
}

// Opens a game from a save, which is quicker than playing a long one.
pub fn open_saved(valley: Int, letters: Str) -> BrowserTab {
  tab = open_game()
  tab.store(:tab, "glacier.tab", json.encode(Bookmark { valley, climates: climates_of(letters) }))
  tab.reload()
  tab
}

// A century's button in the timeline.
pub fn century_numbered(number: Int) -> Text { css("#century-{number} button") }

// The timeline's centuries and the moment that it marks, as in "SMW, before 2" or "SMW, now".
pub fn timeline_in(tab: BrowserTab) -> Text {
  var letters = List.filled(tab.count(css("#run button")), "?")
  for climate in Climate.all {
    for number in tab.texts(css("#run .{climate.name}")) {
      letters[(number.to_int() else panic("no number")) - 1] = climate.label.first_bytes(1)
    }
  }

  marked = tab.texts(css(".timeline [aria-current=true]")).join(" and ")
  "{letters.join("")}, {if marked == "Now" { "now" } else { "before {marked}" }}"
}
