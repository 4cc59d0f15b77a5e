// Paints the geologist, who comes to look at the rocks once they've all been delivered.
import browser
import ../chart { Chart }
import ../level { Level }
import ../placement { visitor_place }
import ../point { Point, point }
import ./pen { Pen, fill_circle, fill_shape, ink, stroke, stroke_line }

// She stands by the meadow that's furthest down the valley, where there's the most room.
pub fn paint_geologist(pen: Pen, chart: Chart, level: Level) {
  errand = level.errands.max_by(
    it => (1000.0 * chart.descent(chart.centers[it.meadow])).to_int_clamped()
  ) else return
  feet = visitor_place(chart, level, errand.meadow) + point(0.0, 26.0)
  pen.save()
  pen.translate(feet.x, feet.y)
  pen.scale(1.15, 1.15)
  paint_body(pen)
  paint_head(pen, point(0.0, -35.0))
  pen.restore()
}

fn paint_body(pen: Pen) {
  fill_shape(
    pen,
    [point(-9.0, 1.0), point(2.0, -3.0), point(22.0, 2.0), point(4.0, 5.0)],
    "rgb(20 50 60 / 0.3)",
  )
  stroke_line(
    pen,
    [point(-5.0, 0.0), point(-2.0, -14.0), point(2.0, -14.0), point(5.0, 0.0)],
    ink,
    4.6,
  )

  // These are her pack, her coat, and the arm that holds up her hammer.
  fill_shape(
    pen,
    [point(-5.0, -29.0), point(-13.0, -27.0), point(-13.0, -15.0), point(-5.0, -14.0)],
    "#94734f",
  )
  stroke(pen, ink, 1.3)
  fill_shape(
    pen,
    [point(-5.0, -30.0), point(5.0, -30.0), point(7.0, -12.0), point(-7.0, -12.0)],
    "#f5bd3a",
  )
  stroke(pen, ink, 1.3)
  stroke_line(pen, [point(14.0, -30.0), point(18.0, -44.0)], "#5f4a3a", 2.2)
  stroke_line(pen, [point(12.0, -46.0), point(24.0, -42.0)], "#dfe5ea", 3.6)
  stroke_line(pen, [point(3.0, -26.0), point(10.0, -25.0), point(15.0, -32.0)], "#f5bd3a", 4.0)
}

fn paint_head(pen: Pen, center: Point) {
  fill_circle(pen, center + point(-5.0, 3.0), 3.6, "#4a2f22")
  fill_circle(pen, center, 5.6, "#d9a077")
  hat = [
    point(-11.0, -2.0), point(-5.0, -4.5), point(-4.0, -10.0), point(4.0, -10.0), point(5.0, -4.5),
    point(11.0, -2.0),
  ]
  fill_shape(pen, hat.map(corner => center + corner), "#d2402f")
  stroke(pen, ink, 1.3)
}
