// Paints what a century would do, before the player has chosen it.
import browser
import ../chart { Chart }
import ../film { Film }
import ../level { Level }
import ../point { Point, nearest, point }
import ./boulders { color_of }
import ./pen { Pen, add_circle, add_line, fill, fill_circle, lump, stroke, stroke_line }

pub fn paint_forecast(pen: Pen, chart: Chart, level: Level, film: Film) {
  (now, then) = (film.scene_at(0.0), film.scene_at(1.0))
  changes = List
    .filled_by(chart.centers.size, cell => cell)
    .filter(cell => now.before.ice[cell] != then.after.ice[cell])
  for cell in changes { paint_ring(pen, chart.centers[cell], then.after.ice[cell]) }

  for boulder, place in reverse now.before.boulders {
    if then.after.boulders[boulder].cell == place.cell { continue }
    color = color_of(level.errands.get(boulder)?.rock)
    (from, to) = (now.pose_of(chart, boulder).at, then.pose_of(chart, boulder).at)
    way = way_of(chart, film, boulder)
    paint_dots(pen, way.filter(at => nearest(at, [from, to]) > 22.0), color)
    paint_ghost(pen, to, color, boulder)
  }

  // The badges come last, so that no line of dots crosses a plus or a minus.
  for cell in changes { paint_badge(pen, chart.centers[cell], then.after.ice[cell]) }
}

// A cell that will gain ice is ringed in blue, and one that will lose it in orange.
fn color_of_change(is_gain: Bool) -> Text {
  if is_gain { "#17629c" } else { "#d9690b" }
}

fn paint_ring(pen: Pen, center: Point, is_gain: Bool) {
  pen.begin_path()
  add_circle(pen, center, 30.0)
  fill(pen, if is_gain { "rgb(225 244 255 / 0.55)" } else { "rgb(255 170 60 / 0.35)" })
  stroke(pen, color_of_change(is_gain), 2.0)
}

fn paint_badge(pen: Pen, center: Point, is_gain: Bool) {
  badge = center + point(-20.0, 23.0)
  fill_circle(pen, badge, 9.0, color_of_change(is_gain))
  stroke_line(pen, [badge - point(4.5, 0.0), badge + point(4.5, 0.0)], "white", 2.2)
  if is_gain {
    stroke_line(pen, [badge - point(0.0, 4.5), badge + point(0.0, 4.5)], "white", 2.2)
  }
}

// Points along the way that a boulder would go in the century.
fn way_of(chart: Chart, film: Film, boulder: Int) -> List<Point> {
  List.filled_by(25, step => film.scene_at(F64(step) / 24.0).pose_of(chart, boulder).at)
}

fn paint_dots(pen: Pen, points: [Point], color: Str) {
  pen.set_line_dash([0.1, 8.0])
  stroke_line(pen, points, "white", 6.5)
  stroke_line(pen, points, color, 4.0)
  pen.set_line_dash(List<F64>())
}

// A ghost is wide and hollow, since another boulder may be standing in its place for now.
fn paint_ghost(pen: Pen, at: Point, color: Str, seed: Int) {
  pen.begin_path()
  add_line(pen, lump(at - point(0.0, 5.0), 22.0, 7, seed + 20))
  pen.close_path()
  stroke(pen, "white", 5.5)
  stroke(pen, color, 3.0)
}
