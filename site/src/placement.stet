// Finds room beside the valley for the signs, flags and names, where they hide nothing.
import math { tau }
import ./chart { Chart, Segment }
import ./level { Level }
import ./point { Point, distance, nearest, point, polar }

// A sign stands on the outer bank of its arm, just above the fork.
pub fn sign_place(chart: Chart, segment: Segment) -> Point {
  heading = chart.headings[segment.from]
  side = heading.cross(chart.centers[segment.to] - chart.centers[segment.from]).sign()
  clearance = if chart.is_upright { 88.0 } else { 68.0 }
  chart.centers[segment.from] + heading.perpendicular() * (side * clearance) - heading * 14.0
}

// The foot of a flag's pole, from the middle of its cloth.
pub const pole_foot = point(-16.0, 30.0)

// Where a flag may fly, from the middle of its meadow. The rings are for a crowded fork.
const usual_offsets: List<Point> = [
  point(22.0, -58.0), point(58.0, -20.0), point(20.0, 54.0), point(-54.0, -22.0),
  point(-50.0, 30.0),
]

const flag_offsets: List<Point> = usual_offsets + [56.0, 48.0, 40.0, 72.0].flat_map(ring_of)

fn ring_of(radius: F64) -> List<Point> {
  List.filled_by(24, step => polar(tau * F64(step) / 24.0, radius))
}

// The middle of the cloth of each meadow's flag.
pub fn flag_places(chart: Chart, meadows: [Int]) -> List<Point> {
  var flags = List<Point>(), taken = landmarks(chart) + sign_ends(chart)
  for meadow in meadows {
    own = chart.centers[meadow]
    others = meadows.filter(it => it != meadow).map(it => chart.centers[it])

    // A flag mustn't seem to belong to another meadow.
    places = flag_offsets.map(offset => own + offset).filter(place => {
      nearest(place, others) > distance(place, own) + 4.0
        and nearest(place + pole_foot, others) > 30.0
    })

    flag = first_clear(places, taken)
    flags.push(flag)
    taken.push(flag)
  }

  flags
}

// Each lettered rock's trail runs `aside` from the middle of the valley, which the forecast has.
// Its ring is `ahead` of the middle of a cell, so that three can share one.
data Lane { aside: F64, ahead: F64 }

const lanes = [
  Lane { aside: -12.0, ahead: 9.0 },
  Lane { aside: 14.0, ahead: 0.0 },
  Lane { aside: -26.0, ahead: -12.0 },
]

pub fn lane_at(chart: Chart, segment: Segment, share: F64, rock: Int) -> Point {
  // A lane turns more gently than the valley, or it would fold over on the inside of a sharp bend.
  gentle = chart.headings[segment.from].mix(chart.headings[segment.to], share)
  heading = gentle.mix(chart.heading_along(segment, share), 0.4).normalize_or_zero()
  chart.along(segment, share) + heading.perpendicular() * lanes[rock].aside
}

pub const ring_radius = 10.0

// A ring moves aside where a sign stands close to its cell, or an earlier ring has taken its place.
pub fn ring_place(chart: Chart, cell: Int, rock: Int) -> Point {
  (heading, signs) = (chart.headings[cell], sign_places(chart))
  var rings = List<Point>()
  for lane in lanes[..rock + 1] {
    usual = chart.centers[cell] + heading.perpendicular() * lane.aside + heading * lane.ahead
    clear = ring_shifts.map(shift => usual + shift).first_where(place => {
      is_clear_of_signs(chart, place, signs) and nearest(place, rings) > 2.0 * ring_radius
    })

    rings.push(clear else panic("there's no room for a ring"))
  }

  rings[rock]
}

const ring_shifts: List<Point> = [point(0.0, 0.0)] + [6.0, 12.0, 18.0, 24.0, 30.0].flat_map(ring_of)

fn is_clear_of_signs(chart: Chart, ring: Point, signs: [Point]) -> Bool {
  room = if chart.is_upright { point(56.0, 34.0) } else { point(46.0, 29.0) }
  signs.all(sign => (ring.x - sign.x).abs() > room.x or (ring.y - sign.y).abs() > room.y)
}

// The middle of a figure who's standing by a meadow.
pub fn visitor_place(chart: Chart, level: Level, meadow: Int) -> Point {
  offsets = [
    point(-26.0, 50.0), point(-54.0, 4.0), point(-36.0, -50.0), point(54.0, 34.0),
    point(30.0, 52.0),
  ]
  first_clear(
    offsets.map(offset => chart.centers[meadow] + offset),
    landmarks(chart) + flag_places(chart, level.meadows()),
  )
}

// A name is centered on `at`, and runs along `heading`.
pub data NamePlace { at: Point, heading: Point }

// A name goes as near to the middle of its reach as there's room for.
pub fn name_place(chart: Chart, level: Level, reach: Int) -> NamePlace {
  (first, size) = (level.landform.first_cell(reach), level.landform.reaches[reach].cells)
  cells =
    List.filled_by(size, step => first + step).sorted_by(cell => (2 * (cell - first) - size).abs())
  var places = List<NamePlace>()
  for aside in [62.0, -62.0, 108.0, -108.0] {
    for cell in cells {
      heading = chart.headings[cell]
      places.push(NamePlace { at: chart.centers[cell] + heading.perpendicular() * aside, heading })
    }
  }

  taken = landmarks(chart) + flag_places(chart, level.meadows())
  basins = (chart.valley.cirques + chart.lakes()).map(cell => chart.centers[cell])
  clear =
    places.first_where(place => place.room_from(taken) > 48.0 and place.room_from(basins) > 80.0)
  if clear is some(place) { return place }

  // A short reach between two forks has no clear place, so its name slides to the roomiest.
  crowd = taken + sign_ends(chart)
  nearby = places.flat_map(place => [-30.0, -15.0, 0.0, 15.0, 30.0].map(shift => place.slid(shift)))
  nearby.max_by(it => it.room_from(crowd).to_int_clamped()) else panic("the reach has no cells")
}

fn NamePlace.slid(self, shift: F64) -> NamePlace {
  NamePlace { ..self, at: @at + @heading * shift }
}

// How near some points come to a name, at its middle or toward either end.
fn NamePlace.room_from(self, points: [Point]) -> F64 {
  ends = min(nearest(@slid(-40.0).at, points), nearest(@slid(40.0).at, points))
  min(ends, nearest(@at, points))
}

pub fn landmarks(chart: Chart) -> List<Point> { chart.centers + sign_places(chart) }

fn sign_places(chart: Chart) -> List<Point> {
  forks = chart.valley.forks()
  chart.segments
    .filter(segment => forks.has(segment.from))
    .map(segment => sign_place(chart, segment))
}

// A sign is wide, so where there's little room, keeping away from its middle isn't enough.
fn sign_ends(chart: Chart) -> List<Point> {
  aside = point(if chart.is_upright { 28.0 } else { 18.0 }, 0.0)
  sign_places(chart).flat_map(sign => [sign - aside, sign + aside])
}

fn first_clear(places: [Point], taken: [Point]) -> Point {
  places.first_where(place => nearest(place, taken) > 52.0)
    else places.max_by(place => nearest(place, taken).to_int_clamped())
    else panic("there's nowhere to choose from")
}
