// Reads the writing on the map back from its pixels. A mark that's no known character reads as "?".
import test_tabs { BrowserTab, TestColor, css }
import ./chart { Chart }
import ./colors { white }
import ./point { Point, point }
import ./terrain { bleed }

// Some characters, and their shapes side by side, each in seven rows of five.
data Alphabet { characters: Text, shapes: List<Text> }

const initials = Alphabet {
  characters: "BGJPS",
  shapes: [
    "####. .#### ..### ####. .####",
    "##.## ##... ..### ##.## ##...",
    "##.## #.... ..### ##.## ###..",
    "####. #..## ..### ##### .####",
    "##.## #...# ..### ##... ...##",
    "##.## ##..# ..### ##... ...##",
    "##### .#### ####. ##... #####",
  ],
}

const figures = Alphabet {
  characters: "0123456789m",
  shapes: [
    ".###. ####. ####. ####. ..##. ##### .###. ##### .###. .###. #####",
    "##.## ..##. ...## ...## .###. ##... ##... ...## ##.## ##.## #####",
    "##.## ..##. ...## ...## .#.#. ####. ####. ..##. ##.## ##.## #.#.#",
    "#...# ..##. ..##. .###. #..#. ...## ##.## ..##. .###. .#### #.#.#",
    "##.## ..##. .##.. ...## ##### ...## ##.## .##.. ##.## ...## #.#.#",
    "##.## ..##. ###.. ...## ..##. ...## ##.## .##.. ##.## ..##. #.#.#",
    ".###. ##### ##### ####. ...#. ####. .###. .#... .###. ###.. #.#.#",
  ],
}

// The white letter that's centered on a point of the map.
pub fn letter_at(tab: BrowserTab, chart: Chart, center: Point) -> Text {
  initials.text_in(ink_round(tab, chart, center, 16, white))
}

// The height that's centered on a point of the map, without its space.
pub fn height_at(tab: BrowserTab, chart: Chart, center: Point, ink: TestColor) -> Text {
  figures.text_in(ink_round(tab, chart, center, 50, ink))
}

// Which spots of a box have the ink's color, a column at a time.
fn ink_round(
  tab: BrowserTab,
  chart: Chart,
  center: Point,
  width: Int,
  ink: TestColor,
) -> List<List<Bool>> {
  scale = tab.bounding_box(css("#scene")).width / (chart.width + 2.0 * bleed)
  List.filled_by(width, x => List.filled_by(18, y => {
    at = center + point(bleed + F64(x - width / 2), bleed + F64(y - 8))
    found = tab.color_at(css("#scene"), (at.x.floor() + 0.5) * scale, (at.y.floor() + 0.5) * scale)
    [found.r - ink.r, found.g - ink.g, found.b - ink.b].all(it => it.abs() < 60)
  }))
}

fn Alphabet.text_in(self, columns: [List<Bool>]) -> Text {
  var text = "", start = 0
  for end in 0..=columns.size {
    if end < columns.size and columns[end].has(true) { continue }

    // Anything narrower than a J is a glint beside the writing.
    if end - start > 2 { text.add(@character_in(columns[start..end])) }
    start = end + 1
  }

  text
}

// The mark is stretched over each shape, and has to agree with it at three spots in four.
fn Alphabet.character_in(self, columns: [List<Bool>]) -> Text {
  rows = List.filled_by(columns[0].size, y => y).filter(y => columns.any(column => column[y]))
  (top, height) = (rows[0], rows[rows.size - 1] - rows[0] + 1)
  misses = List.filled_by(@characters.size, number => {
    List.filled_by(20 * 28, spot => (spot % 20, spot / 20)).count(((x, y)) => {
      is_inked = columns[(2 * x + 1) * columns.size / 40][top + (2 * y + 1) * height / 56]
      is_inked != (@shapes[y / 4][6 * number + x / 4] == '#')
    })
  })

  best = misses.find(misses.min() else 0) else 0
  if misses[best] < 20 * 28 / 4 { @characters[best..best + 1] } else { "?" }
}
