// Paints the glacier, and the meltwater that shows which way it will go.
import browser
import ../chart { Chart, Link }
import ../glacier { Glacier }
import ../point { Point, point, scatter }
import ../scene { Scene, routes_of }
import ./pen { Pen, add_circle, add_line, fill, stroke, stroke_line }

const tongue_radius = 29.0
const cirque_radius = 50.0
const discs_in_a_link = 14

// The ice is a chain of overlapping discs, which merge smoothly at forks and meetings.
data Disc { center: Point, radius: F64, is_fed: Bool }

pub fn paint_streams(pen: Pen, chart: Chart, glacier: Glacier) {
  pen.begin_path()
  for link in routes_of(glacier) {
    end = if chart.valley.is_lake(link.to) { 7 } else { 12 }
    add_line(pen, List.filled_by(end + 1, step => meander(chart, link, F64(step) / 12.0)))
  }

  stroke(pen, "#52b2c4", 5.5)
  stroke(pen, "#a5e0e2", 2.0)
}

fn meander(chart: Chart, link: Link, share: F64) -> Point {
  swing = (share * 6.283).sin() * (2.5 + 3.0 * scatter(link.to, 1))
  chart.along(link, share) + chart.heading_along(link, share).perpendicular() * swing
}

pub fn paint_ice(pen: Pen, chart: Chart, scene: Scene) {
  routes = routes_of(scene.settled())
  discs = discs_of(chart, scene, routes)
  paint_discs(pen, discs, point(3.0, 8.0), 1.06, "rgb(30 55 80 / 0.3)")
  paint_discs(pen, discs, point(0.0, 4.0), 1.0, "#4f9fcf")
  paint_discs(pen, discs, point(0.0, 0.0), 1.0, "#8fd0ee")

  // A tongue that has been cut off from its snow turns dull.
  (fed, dead) = (discs.filter(disc => disc.is_fed), discs.filter(disc => not disc.is_fed))
  paint_discs(pen, dead, point(0.0, -3.0), 0.94, "#b4cddb")
  paint_discs(pen, dead, point(-1.0, -5.0), 0.66, "#c6d9e3")
  paint_discs(pen, fed, point(0.0, -3.0), 0.94, "#d3eefb")
  paint_discs(pen, fed, point(-1.0, -5.0), 0.66, "#f0faff")
  for link in chart.links { paint_crevasses(pen, chart, scene, link) }
}

fn discs_of(chart: Chart, scene: Scene, routes: [Link]) -> List<Disc> {
  var discs = chart.valley.cirques.map(cell => {
    fullness = scene.ice_in(cell)
    Disc {
      center: chart.centers[cell] - chart.headings[cell] * 12.0,
      radius: cirque_radius * fullness,
      is_fed: true,
    }
  })

  for link in chart.links {
    (from, to) = scene.cover(link) else continue
    is_first = chart.valley.cirques.has(link.from)
    for step in 0..=discs_in_a_link {
      share = from + (to - from) * F64(step) / F64(discs_in_a_link)
      center = chart.along(link, share)
      swell = (center.x * 0.047 + center.y * 0.031).sin() * 1.8
        + (center.x * 0.11 - center.y * 0.13).sin() * 0.7
      flare = if is_first { 15.0 * (1.0 - share) * (1.0 - share) } else { 0.0 }
      discs.push(Disc { center, radius: tongue_radius + swell + flare, is_fed: routes.has(link) })
    }
  }

  discs
}

fn paint_discs(pen: Pen, discs: [Disc], offset: Point, scale: F64, color: Str) {
  pen.begin_path()
  for disc in discs { add_circle(pen, disc.center + offset, disc.radius * scale) }
  fill(pen, color)
}

// A deep crevasse parts each unit of ice from the next, and they all travel with the flow.
fn paint_crevasses(pen: Pen, chart: Chart, scene: Scene, link: Link) {
  (from, to) = scene.cover(link) else return
  drift = if scene.is_moving(link) { scene.share } else { 0.0 }
  for (start, span, width, color) in [
    (0.5, 24.0, 2.6, "#5eadd8"),
    (0.36, 15.0, 1.3, "#9bd0ec"),
    (0.64, 11.0, 1.3, "#9bd0ec"),
  ] {
    share = (start + drift).floor_mod(1.0)
    if share < from or share > to { continue }
    heading = chart.heading_along(link, share)
    middle = chart.along(link, share) + point(0.0, -3.0)
    crack = List.filled_by(7, step => {
      across = span * (F64(step) / 3.0 - 1.0)
      middle
        + heading.perpendicular() * across
        + heading * (5.0 - across * across / 60.0 + F64(step % 2) * 1.4)
    })

    stroke_line(pen, crack, color, width)
  }
}
