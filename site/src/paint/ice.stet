// Paints the glacier, and the meltwater that shows which way it will go.
import browser
import ../chart { Chart, Segment }
import ../glacier { Glacier }
import ../point { Point, point, polar, scatter }
import ../scene { Scene, routes_of }
import ./pen { Pen, add_line, fill, fill_shape, lump, stroke, stroke_line }

const tongue_radius = 32.0
const cirque_radius = 56.0
const slabs_in_a_segment = 5

// The ice is a chain of overlapping slabs, which merge at forks and meetings.
data Slab { center: Point, radius: F64, seed: Int, is_fed: Bool }

pub fn paint_streams(pen: Pen, chart: Chart, glacier: Glacier) {
  pen.begin_path()
  for segment in routes_of(glacier) {
    end = if chart.valley.is_lake(segment.to) { 7 } else { 12 }
    add_line(pen, List.filled_by(end + 1, step => meander(chart, segment, F64(step) / 12.0)))
  }

  stroke(pen, "#52b2c4", 5.5)
  stroke(pen, "#a5e0e2", 2.0)
}

fn meander(chart: Chart, segment: Segment, share: F64) -> Point {
  swing = (share * 6.283).sin() * (2.5 + 3.0 * scatter(segment.to, 1))
  chart.along(segment, share) + chart.heading_along(segment, share).perpendicular() * swing
}

pub fn paint_ice(pen: Pen, chart: Chart, scene: Scene) {
  routes = routes_of(scene.settled())
  slabs = chart.valley.cirques.map(cell => cirque_slab(chart, scene, cell))
    + chart.segments.flat_map(segment => slabs_along(chart, scene, segment, routes.has(segment)))
  paint_slabs(pen, slabs, point(4.0, 8.0), 1.05, "rgb(30 55 80 / 0.3)")
  paint_slabs(pen, slabs, point(0.0, 5.0), 1.0, "#3f8fc4")
  paint_slabs(pen, slabs, point(0.0, 1.0), 1.0, "#7cc6ea")

  // A tongue that has been cut off from its snow turns dull.
  (fed, dead) = (slabs.filter(slab => slab.is_fed), slabs.filter(slab => not slab.is_fed))
  paint_slabs(pen, dead, point(0.0, -3.0), 0.95, "#a9c3d2")
  paint_slabs(pen, dead, point(-1.0, -5.0), 0.64, "#bdd1dc")
  paint_slabs(pen, fed, point(0.0, -3.0), 0.95, "#c9eafb")
  paint_slabs(pen, fed, point(-1.0, -5.0), 0.64, "#f0faff")
  for slab in slabs { paint_glints(pen, slab) }
  for segment in chart.segments { paint_crevasses(pen, chart, scene, segment) }
}

fn cirque_slab(chart: Chart, scene: Scene, cell: Int) -> Slab {
  center = chart.centers[cell] - chart.headings[cell] * 10.0
  Slab { center, radius: cirque_radius * scene.ice_in(cell), seed: cell, is_fed: true }
}

// The slabs keep their places as the ice grows and shrinks, apart from those at its very end.
fn slabs_along(chart: Chart, scene: Scene, segment: Segment, is_fed: Bool) -> List<Slab> {
  (from, to) = scene.cover(segment) else return []
  List.filled_by(slabs_in_a_segment, step => {
    share = (F64(step + 1) / F64(slabs_in_a_segment)).clamp(from, to)
    flare = if chart.valley.cirques.has(segment.from) { 20.0 * (1.0 - share) } else { 0.0 }
    seed = segment.to * slabs_in_a_segment + step
    radius = tongue_radius + flare + 4.0 * (scatter(seed, 2) - 0.5)
    Slab { center: chart.along(segment, share), radius, seed, is_fed }
  })
}

fn paint_slabs(pen: Pen, slabs: [Slab], offset: Point, scale: F64, color: Str) {
  pen.begin_path()
  for slab in slabs {
    add_line(pen, lump(slab.center + offset, slab.radius * scale, 9, slab.seed))
  }

  fill(pen, color)
}

fn paint_glints(pen: Pen, slab: Slab) {
  for side, color in ["rgb(255 255 255 / 0.5)", "rgb(110 185 230 / 0.2)"] {
    at = slab.center + polar(scatter(slab.seed, side) * 6.3, slab.radius * 0.45) - point(0.0, 3.0)
    fill_shape(pen, lump(at, slab.radius * 0.42, 3, slab.seed + side), color)
  }
}

// A deep crevasse parts each unit of ice from the next, and they all travel with the flow.
fn paint_crevasses(pen: Pen, chart: Chart, scene: Scene, segment: Segment) {
  (from, to) = scene.cover(segment) else return
  drift = if scene.is_moving(segment) { scene.share } else { 0.0 }
  for (start, span, width, color) in [
    (0.5, 27.0, 2.6, "#5eadd8"),
    (0.36, 15.0, 1.3, "#9bd0ec"),
    (0.64, 11.0, 1.3, "#9bd0ec"),
  ] {
    share = (start + drift).floor_mod(1.0)
    if share < from or share > to { continue }
    heading = chart.heading_along(segment, share)
    middle = chart.along(segment, share) + point(0.0, -3.0)
    crack = List.filled_by(7, step => {
      across = span * (F64(step) / 3.0 - 1.0)
      middle
        + heading.perpendicular() * across
        + heading * (5.0 - across * across / 60.0 + F64(step % 2) * 1.4)
    })

    stroke_line(pen, crack, color, width)
  }
}
