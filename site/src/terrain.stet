// Grows the mountains and forests round a valley. They're scenery, and play no part in the rules.
import vectors { Vec3, vec3 }
import extra/perlin
import ./chart { Chart }
import ./point { Point, nearest, point, ramp, scatter }

// The land runs on this far past each edge of the map, to fill a frame of another shape.
// site/style.css makes room for the same amount.
pub const bleed = 160.0

const column_width = 19.0
const row_height = 16.0
const floor_radius = 40.0

// High ground is drawn further up the map, by this share of its height, so that it stands out.
const tilt = 0.42

// Red, green and blue, each from 0 to 255.
pub type Color = Vec3<F64>

const grass = vec3(158.0, 184.0, 112.0)
const tundra = vec3(170.0, 174.0, 138.0)
const forest = vec3(92.0, 138.0, 92.0)
const stone = vec3(160.0, 153.0, 152.0)
const snow = vec3(240.0, 240.0, 240.0)

pub data Facet { corners: List<Point>, color: Color }
pub data Tree { foot: Point, height: F64 }

// Both lists run from the back of the picture to the front.
pub data Terrain { facets: List<Facet>, trees: List<Tree> }

// `clearance` is how far a spot is from the valley's floor.
data Spot { at: Point, height: F64, clearance: F64 }

fn Spot.on_map(self) -> Point { point(@at.x, @at.y - @height * tilt) }

fn Spot.in_space(self) -> Vec3<F64> { vec3(@at.x, @at.y, @height) }

pub fn Terrain.new(chart: Chart) -> Terrain {
  rows = survey_rows(chart)
  var facets = List<Facet>(), trees = List<Tree>()
  for row in 1..rows.size {
    // Odd rows are set in by half a column.
    outer = rows[row - row % 2]
    inner = rows[row - 1 + row % 2]
    front = rows[row]
    for column in 1..front.size {
      facets.push(facet_of(chart, outer[column - 1], outer[column], inner[column - 1]))
      facets.push(facet_of(chart, inner[column - 1], inner[column], outer[column]))
      if tree_at(chart, front[column], scatter(row, column + 500)) is some(tree) {
        trees.push(tree)
      }
    }
  }

  trees.sort_by(tree => tree.foot.y.to_int_clamped())
  Terrain { facets, trees }
}

// A rough grid of triangles. It has extra rows at the front, since the tilt lifts those into view.
fn survey_rows(chart: Chart) -> List<List<Spot>> {
  floor = chart.segments.flat_map(segment => chart.trace(segment, 3))
  basins = (chart.valley.cirques + chart.lakes()).map(cell => chart.centers[cell])
  row_count = ((chart.height + 2.0 * bleed + 110.0) / row_height).to_int_clamped()
  column_count = ((chart.width + 2.0 * bleed) / column_width).to_int_clamped() + 5
  List.filled_by(row_count, row => List.filled_by(column_count, column => {
    x = F64(column - 2) + F64(row % 2) * 0.5 + scatter(row, column) * 0.6
    y = F64(row - 1) + scatter(column, row + 99) * 0.6
    at = point(x * column_width - bleed, y * row_height - bleed)
    clearance = min(nearest(at, floor), nearest(at, basins) - 18.0) - floor_radius
    Spot { at, height: height_at(chart, at, clearance), clearance }
  }))
}

// Folding the noise at zero turns its gentle hills into sharp crests.
fn height_at(chart: Chart, at: Point, clearance: F64) -> F64 {
  seed = u64.wrap(chart.seed)
  crests = 1.0 - perlin.Noise { grid_spacing: 290.0, seed }.sample(at.x, at.y).abs()
  crags = 1.0 - perlin.Noise { grid_spacing: 120.0, seed: seed +% 1 }.sample(at.x, at.y).abs()
  ripples = perlin.Noise { grid_spacing: 30.0, seed: seed +% 2 }.sample(at.x, at.y)
  summit = (40.0 + 84.0 * crests * crests + 26.0 * crags) * (1.15 - 0.62 * chart.descent(at))
  wall = ramp(clearance, -8.0, 125.0)
  summit * wall + ripples * (0.8 + 2.6 * wall)
}

// The valley itself falls from one end of the map to the other, which lowers the snow line.
// Snow also lies low down round each cirque.
fn altitude(chart: Chart, spot: Spot) -> F64 {
  from_cirque = nearest(spot.at, chart.valley.cirques.map(cell => chart.centers[cell]))
  spot.height + 42.0 * (1.0 - chart.descent(spot.at)) + 74.0 * ramp(from_cirque, 230.0, 30.0)
}

fn facet_of(chart: Chart, a: Spot, b: Spot, c: Spot) -> Facet {
  normal = (b.in_space() - a.in_space()).cross(c.in_space() - a.in_space()).normalize_or_zero()
  upward = normal * normal.z.sign()
  level = (altitude(chart, a) + altitude(chart, b) + altitude(chart, c)) / 3.0
  cover = ground_cover(level, 1.0 - upward.z, a.clearance)
  Facet { corners: [a.on_map(), b.on_map(), c.on_map()], color: lit(cover, upward) }
}

fn ground_cover(altitude: F64, steepness: F64, clearance: F64) -> Color {
  if altitude - 45.0 * steepness > 98.0 { return snow }
  grass
    .mix(tundra, ramp(altitude, 18.0, 44.0))
    .mix(forest, ramp(clearance, 0.0, 40.0) * ramp(altitude, 62.0, 34.0))
    .mix(stone, ramp(altitude + 40.0 * steepness, 55.0, 88.0))
}

// The sun is warm and to the left, and the shadows are lit by a blue sky.
fn lit(color: Color, normal: Vec3<F64>) -> Color {
  sunlight = normal.dot(vec3(-0.68, -0.12, 0.72)).clamp(0.0, 1.0)
  color.times(vec3(0.58, 0.66, 0.84).mix(vec3(1.1, 1.07, 1.0), sunlight))
}

fn tree_at(chart: Chart, spot: Spot, luck: F64) -> Tree? {
  woods = perlin.Noise { grid_spacing: 130.0, seed: u64.wrap(chart.seed) +% 3 }
  density = ramp(altitude(chart, spot), 64.0, 32.0) * (0.62 + woods.sample(spot.at.x, spot.at.y))
  if spot.clearance < 14.0 or luck > density { return none }
  Tree { foot: spot.on_map(), height: 13.0 + 9.0 * (luck * 37.0).floor_mod(1.0) }
}
