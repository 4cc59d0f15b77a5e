// Works out where the ice and the boulders are drawn, at rest or partway through a step.
import math { pi }
import ./chart { Chart, Segment }
import ./glacier { Glacier }
import ./point { Point }

// A moment in one step of a century. `course` is the cells whose ice is moving.
pub data Scene { before: Glacier, after: Glacier, course: List<Int> = [], share: F64 = 1.0 }

pub fn Scene.still(glacier: Glacier) -> Scene { Scene { before: glacier, after: glacier } }

// The glacier as it was when it last came to rest, which is what the signs and flags go by.
pub fn Scene.settled(self) -> read Glacier {
  if @share < 1.0 { @before } else { @after }
}

fn Scene.blend(self, measure: fn(Glacier) -> F64) -> F64 {
  measure(@before) * (1.0 - @share) + measure(@after) * @share
}

// How much of a cell the ice fills, from 0 to 1.
pub fn Scene.ice_in(self, cell: Int) -> F64 {
  @blend(it => if it.ice[cell] { 1.0 } else { 0.0 })
}

// How much of a ridge stands in a cell, from 0 to 1.
pub fn Scene.ridge_in(self, cell: Int) -> F64 {
  @blend(it => if it.boulders.any(boulder => boulder.cell == cell and it.is_in_ridge(boulder)) {
    1.0
  } else {
    0.0
  })
}

// Whether a boulder comes down off the ice in this step.
pub fn Scene.has_landing(self) -> Bool {
  any boulder, was in @before.boulders { was.is_riding and not @after.boulders[boulder].is_riding }
}

pub fn Scene.is_moving(self, segment: Segment) -> Bool {
  @course.has(segment.from) and @course.has(segment.to)
}

// The part of a segment that's under ice, as two shares of its length.
pub fn Scene.cover(self, segment: Segment) -> (F64, F64)? {
  (from, to) = (@ice_in(segment.from), @ice_in(segment.to))
  if from == 0.0 { return none }
  if @is_moving(segment) and @after.valley.is_lake(segment.to) {
    return (0.0, 0.7 * (pi * @share).sin())
  }

  if to == 0.0 { return none }

  // Where two glaciers are about to meet, the lower one reaches back to the upper.
  if from < to { (1.0 - from, 1.0) } else { (0.0, to) }
}

// `lift` goes from 0 on the ground to 1 on the ice, and `burial` from 0 in the open to 1 under it.
pub data Pose { at: Point, lift: F64, burial: F64, roll: F64 }

pub fn Scene.pose_of(self, chart: Chart, boulder: Int) -> Pose {
  (was, now) = (@before.boulders[boulder], @after.boulders[boulder])
  segment = Segment { from: was.cell, to: now.cell }
  center = if was.cell == now.cell { chart.centers[now.cell] } else { chart.along(segment, @share) }
  aside = place_in_pile(chart, @before, boulder).mix(place_in_pile(chart, @after, boulder), @share)
  is_tumbling = was != now and not (was.is_riding and now.is_riding)
  Pose {
    at: center + aside,
    lift: @blend(it => if it.boulders[boulder].is_riding { 1.0 } else { 0.0 }),
    burial: @blend(it => if is_buried(it, boulder) { 1.0 } else { 0.0 }),
    roll: if is_tumbling { 2.0 * pi * @share } else { 0.0 },
  }
}

fn is_buried(glacier: Glacier, boulder: Int) -> Bool {
  glacier.ice[glacier.boulders[boulder].cell] and not glacier.boulders[boulder].is_riding
}

const boulders_in_row = 3

// Boulders that share a cell line up in rows across the valley, so that each can be seen. The
// lettered rocks come first, so they have the first row.
fn place_in_pile(chart: Chart, glacier: Glacier, boulder: Int) -> Point {
  place = glacier.boulders[boulder]
  size = glacier.boulders.count(other => other == place)
  rank = glacier.boulders[..boulder].count(other => other == place)
  row = rank / boulders_in_row
  row_size = min(boulders_in_row, size - row * boulders_in_row)
  across = (F64(rank % boulders_in_row) - F64(row_size - 1) / 2.0) * 27.0

  // Those that ride over a ridge keep to the back of the cell, since the ridge has the middle.
  is_over_ridge = place.is_riding and glacier.lying_in(place.cell) > 0
  row_back = F64(row) * (if place.is_riding { 19.0 } else { -19.0 })
  back = across * across / 160.0 + row_back + (if is_over_ridge { 23.0 } else { 0.0 })
  heading = chart.headings[place.cell]
  heading.perpendicular() * across - heading * back
}

// The whole way from a cirque to a lake that the ice is taking, or will take when it gets there.
pub fn route_from(glacier: Glacier, cirque: Int) -> List<Segment> {
  var segments = List<Segment>(), from = cirque
  while not glacier.valley.is_lake(from) {
    to = glacier.next_cell(from)
    segments.push(Segment { from, to })
    from = to
  }

  segments
}

pub fn routes_of(glacier: Glacier) -> List<Segment> {
  glacier.valley.cirques.flat_map(cirque => route_from(glacier, cirque))
}
