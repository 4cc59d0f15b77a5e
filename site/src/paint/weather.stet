// Paints the weather of a century as it passes, and the spray from the ice that melts.
import browser
import math { pi }
import ../century { Climate }
import ../chart { Chart }
import ../point { Point, point, polar, scatter }
import ../scene { Scene }
import ../terrain { bleed }
import ./pen { Pen, add_circle, fill, fill_circle }

pub data Weather { climate: Climate, progress: F64 }

pub fn paint_weather(pen: Pen, chart: Chart, weather: Weather) {
  strength = (pi * weather.progress).sin()
  size = point(chart.width + 2.0 * bleed, chart.height + 2.0 * bleed)
  pen.fill_style = match weather.climate {
    :snowy => "rgb(225 238 255 / {0.2 * strength})"
    :mild => "rgb(255 250 220 / {0.06 * strength})"
    :warm => "rgb(255 176 60 / {0.17 * strength})"
  }

  pen.fill_rect(-bleed, -bleed, size.x, size.y)

  pen.begin_path()
  for flake in 0..weather.climate.snow * weather.climate.snow * 110 {
    nearness = scatter(flake, 3)
    start = point(scatter(flake, 1) * size.x - bleed, scatter(flake, 2) * size.y - bleed)
    fall = point(46.0, 90.0) * ((0.5 + nearness) * (weather.progress - 0.5))
    sway = point((weather.progress * 7.0 + F64(flake)).sin() * 5.0, 0.0)
    add_circle(pen, start + fall + sway, 1.2 + 2.4 * nearness)
  }

  fill(pen, "rgb(255 255 255 / {0.9 * strength})")
}

pub fn paint_spray(pen: Pen, chart: Chart, scene: Scene) {
  for cell, center in chart.centers {
    has_melted = scene.before.ice[cell] and not scene.after.ice[cell]
    has_calved = scene.course.has(cell) and chart.valley.is_lake(cell)
    if has_melted or has_calved { paint_drops(pen, center, scene.share) }
  }
}

fn paint_drops(pen: Pen, center: Point, share: F64) {
  arc = (pi * share).sin()
  for drop in 0..16 {
    at = center + polar(F64(drop) * 2.4, 8.0 + share * (14.0 + 26.0 * scatter(drop, 5)))
    color = if drop % 2 == 0 { "#e8f8ff" } else { "#62c0e6" }
    fill_circle(pen, at - point(0.0, 12.0 * arc), arc.abs() * (1.8 + 2.4 * scatter(drop, 6)), color)
  }
}
