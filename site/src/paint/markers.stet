// Paints the meadows with their flags, and the signs that give each route's height at a fork.
import browser
import ../chart { Chart, Segment }
import ../forks { forks_of }
import ../glacier { Glacier }
import ../level { Errand }
import ../placement { pole_foot, sign_place }
import ../point { Point, point, polar, scatter }
import ./pen {
  Pen, add_circle, fill_circle, fill_shape, ink, lump, paper, stroke, stroke_line, write,
}

const meadow_radius = 27.0

pub fn paint_meadow(pen: Pen, chart: Chart, errand: Errand) {
  center = chart.centers[errand.meadow]
  fill_shape(pen, lump(center, meadow_radius + 11.0, 12, errand.meadow), "#7fb84e")
  fill_shape(pen, lump(center, meadow_radius, 10, errand.meadow), "#b4dc6e")
  for flower in 0..22 {
    at = center + polar(F64(flower) * 2.4, 9.0 + 27.0 * scatter(flower, errand.meadow).sqrt())
    fill_circle(pen, at, 2.1, ["white", errand.rock.color, "#ffe066"][flower % 3])
  }
}

// The ring is painted over the ice, so that a meadow can be found while it's covered.
pub fn paint_meadow_ring(pen: Pen, chart: Chart, errand: Errand, is_delivered: Bool) {
  pen.begin_path()
  add_circle(pen, chart.centers[errand.meadow], meadow_radius)
  if not is_delivered { pen.set_line_dash([8.0, 8.96]) }
  stroke(pen, "rgb(255 255 255 / 0.9)", 6.0)
  stroke(pen, errand.rock.color, 3.4)
  pen.set_line_dash(List<F64>())
}

pub fn paint_flag(pen: Pen, place: Point, errand: Errand, is_delivered: Bool) {
  foot = place + pole_foot
  top = foot - point(0.0, 42.0)
  cloth = [
    point(0.0, 0.0), point(35.0, 1.0), point(29.0, 12.0), point(35.0, 23.0), point(0.0, 24.0),
  ]
  fill_shape(pen, cloth.map(corner => top + corner), errand.rock.color)
  stroke(pen, "white", 1.6)
  stroke_line(pen, [foot, top - point(0.0, 2.0)], ink, 2.6)
  if is_delivered {
    tick = [point(8.0, 12.0), point(13.0, 18.0), point(22.0, 6.0)]
    stroke_line(pen, tick.map(corner => top + corner), "white", 3.4)
  } else {
    write(pen, errand.rock.initial(), top + point(15.0, 12.0), 17.0, "white")
  }
}

pub fn paint_fork_signs(pen: Pen, chart: Chart, glacier: Glacier) {
  // An upright map is usually on a phone, where small writing couldn't be read.
  size = if chart.is_upright { 1.3 } else { 1.0 }
  for fork in forks_of(glacier) {
    for arm in fork.arms {
      segment = Segment { from: fork.cell, to: arm.entrance }
      paint_sign(pen, sign_place(chart, segment), size, "{arm.height()} m", arm.is_taken)
      if arm.is_taken {
        paint_arrow(pen, chart.along(segment, 0.55), chart.heading_along(segment, 0.55))
      }
    }
  }
}

fn paint_sign(pen: Pen, center: Point, size: F64, text: Str, is_taken: Bool) {
  corners = [point(-32.0, -9.0), point(-26.0, -15.0), point(26.0, -15.0), point(32.0, -9.0)]
  outline = corners.map(at => center + at * size) + corners.map(at => center - at * size)
  fill_shape(pen, outline, if is_taken { "#17629c" } else { paper })
  stroke(pen, if is_taken { "white" } else { "#94734f" }, 2.0)
  write(pen, text, center, 17.0 * size, if is_taken { "white" } else { "#5f4a3a" })
}

fn paint_arrow(pen: Pen, at: Point, heading: Point) {
  wing = heading.perpendicular() * 8.0
  points = [at - heading * 5.0 + wing, at + heading * 4.0, at - heading * 5.0 - wing]
  stroke_line(pen, points, "white", 8.0)
  stroke_line(pen, points, "#17629c", 4.4)
}
