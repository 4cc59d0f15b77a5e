// Finds room beside the valley for the signs, flags and names, where they hide nothing.
import ./chart { Chart, Link }
import ./level { Level }
import ./point { Point, nearest, point }

// A sign stands on the outer bank of its arm, just above the fork.
pub fn sign_place(chart: Chart, link: Link) -> Point {
  heading = chart.headings[link.from]
  side = heading.cross(chart.centers[link.to] - chart.centers[link.from]).sign()
  clearance = if chart.is_upright { 88.0 } else { 68.0 }
  chart.centers[link.from] + heading.perpendicular() * (side * clearance) - heading * 14.0
}

// The middle of the cloth of a meadow's flag.
pub fn flag_place(chart: Chart, meadow: Int) -> Point {
  offsets = [
    point(22.0, -58.0), point(58.0, -20.0), point(20.0, 54.0), point(-54.0, -22.0),
    point(-50.0, 30.0),
  ]
  first_clear(offsets.map(offset => chart.centers[meadow] + offset), landmarks(chart))
}

// The middle of a figure who's standing by a meadow.
pub fn visitor_place(chart: Chart, meadow: Int) -> Point {
  offsets = [
    point(-26.0, 50.0), point(-54.0, 4.0), point(-36.0, -50.0), point(54.0, 34.0),
    point(30.0, 52.0),
  ]
  first_clear(
    offsets.map(offset => chart.centers[meadow] + offset),
    landmarks(chart) + [flag_place(chart, meadow)],
  )
}

// A name is centered on `at`, and runs along `heading`.
pub data NamePlace { at: Point, heading: Point }

// A name goes as near to the middle of its reach as there's room for.
pub fn name_place(chart: Chart, level: Level, reach: Int) -> NamePlace {
  (first, size) = (level.landform.first_cell(reach), level.landform.reaches[reach].cells)
  cells =
    List.filled_by(size, step => first + step).sorted_by(cell => (2 * (cell - first) - size).abs())
  var places = List<NamePlace>()
  for aside in [62.0, -62.0, 108.0, -108.0] {
    for cell in cells {
      heading = chart.headings[cell]
      places.push(NamePlace { at: chart.centers[cell] + heading.perpendicular() * aside, heading })
    }
  }

  taken = landmarks(chart) + level.errands.map(errand => flag_place(chart, errand.meadow))
  basins = (chart.valley.cirques + chart.lakes()).map(cell => chart.centers[cell])
  places.first_where(place => [-40.0, 0.0, 40.0].all(shift => {
    at = place.at + place.heading * shift
    nearest(at, taken) > 48.0 and nearest(at, basins) > 80.0
  })) else places[0]
}

pub fn landmarks(chart: Chart) -> List<Point> {
  forks = chart.valley.forks()
  chart.centers
    + chart.links.filter(link => forks.has(link.from)).map(link => sign_place(chart, link))
}

fn first_clear(places: [Point], taken: [Point]) -> Point {
  places.first_where(place => nearest(place, taken) > 52.0)
    else places.max_by(place => nearest(place, taken).to_int_clamped())
    else panic("there's nowhere to choose from")
}
