// Paints all that stays the same during a level.
import browser
import math { tau }
import ../chart { Chart }
import ../level { Level }
import ../placement { name_place }
import ../point { Point, point, polar, scatter }
import ../terrain { Facet, Terrain, Tree }
import ./pen { Pen, add_line, fill_circle, fill_shape, lump, paper, stroke, stroke_line }

pub fn paint_land(pen: Pen, chart: Chart, level: Level) {
  terrain = Terrain(chart)
  for facet in terrain.facets { paint_facet(pen, facet) }
  paint_bed(pen, chart)
  for lake in chart.lakes() {
    paint_lake(pen, chart.centers[lake] + chart.headings[lake] * 14.0, lake)
  }

  for tree in terrain.trees { paint_tree(pen, tree) }
  for reach in 0..level.landform.reaches.size { paint_name(pen, chart, level, reach) }
}

// A name runs along its reach, as it would on a paper map.
fn paint_name(pen: Pen, chart: Chart, level: Level, number: Int) {
  reach = level.landform.reaches[number]
  place = name_place(chart, level, number)
  pen.save()
  pen.translate(place.at.x, place.at.y)
  pen.rotate((place.heading.y / place.heading.x).atan())
  pen.font =
    "italic 700 {if chart.is_upright { 21 } else { 17 }}px Georgia, 'Liberation Serif', serif"
  pen.text_align = :center
  pen.text_baseline = :middle
  pen.stroke_style = "rgb(24 44 52 / 0.72)"
  pen.line_width = 4.0
  pen.stroke_text(reach.name, 0, 0)
  pen.fill_style = paper
  pen.fill_text(reach.name, 0, 0)
  pen.restore()
}

// The outline covers the hairline that would show between two facets.
fn paint_facet(pen: Pen, facet: Facet) {
  color = "rgb({facet.color.x.round()} {facet.color.y.round()} {facet.color.z.round()})"
  fill_shape(pen, facet.corners, color)
  stroke(pen, color, 0.8)
}

// The gravel that earlier ice has left, with a patch for each cell so that they can be counted.
fn paint_bed(pen: Pen, chart: Chart) {
  pen.begin_path()
  for segment in chart.segments { add_line(pen, chart.trace(segment, 6)) }
  stroke(pen, "rgb(206 200 160 / 0.45)", 54.0)
  stroke(pen, "#cdc5a5", 36.0)
  for cirque in chart.valley.cirques {
    fill_shape(pen, lump(chart.centers[cirque], 40.0, 11, cirque), "#cdc5a5")
  }

  for cell, center in chart.centers {
    fill_shape(pen, lump(center + point(0.0, 2.0), 22.0, 9, cell), "#b0a685")
    fill_shape(pen, lump(center, 22.0, 9, cell), "#e4ddc1")
    for pebble in 0..7 {
      at = center + polar(scatter(cell, pebble) * 6.3, 26.0 + scatter(pebble, cell + 3) * 10.0)
      fill_circle(pen, at, 0.8 + scatter(cell + 9, pebble) * 1.3, "rgb(110 104 90 / 0.5)")
    }
  }
}

fn paint_lake(pen: Pen, center: Point, seed: Int) {
  for (radius, color) in [
    (52.0, "#cdc5a5"), (47.0, "#7ccbcf"), (38.0, "#52b2c4"), (23.0, "#409db9"),
  ] {
    shore = List.filled_by(22, corner => {
      angle = F64(corner) * tau / 22.0
      bays = 0.1 * (2.0 * angle + F64(seed)).sin() + 0.08 * (3.0 * angle - F64(seed)).sin()
      center + polar(angle, radius * (0.97 + bays + 0.07 * scatter(seed, corner)))
    })

    fill_shape(pen, shore, color)
  }

  for glint in 0..4 {
    at = center + point(scatter(seed, glint) * 44.0 - 28.0, F64(glint) * 15.0 - 22.0)
    stroke_line(pen, [at, at + point(11.0, 0.0)], "rgb(255 255 255 / 0.5)", 1.6)
  }
}

fn paint_tree(pen: Pen, tree: Tree) {
  (foot, top) = (tree.foot, tree.foot - point(0.0, tree.height))
  spread = point(tree.height * 0.3, 0.0)
  fill_shape(
    pen,
    [foot - spread, foot + point(tree.height * 0.8, 1.0), foot + point(0.0, 3.0)],
    "rgb(20 50 60 / 0.25)",
  )
  fill_shape(pen, [top, foot - spread, foot + point(0.0, 1.5)], "#4c8a5c")
  fill_shape(pen, [top, foot + spread, foot + point(0.0, 1.5)], "#255648")
}
