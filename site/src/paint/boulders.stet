// Paints the boulders, and the ridges that they make.
import browser
import ../chart { Chart }
import ../level { Level }
import ../point { Point, point }
import ../rocks { Rock }
import ../scene { Pose, Scene }
import ./pen { Pen, fill_shape, ink, lump, stroke, write }

pub fn color_of(rock: Rock?) -> Text { rock?.color else "#8b8d92" }

// A ridge is a bank of earth that's wider than the ice, so that its ends show when it's overrun.
pub fn paint_ridges(pen: Pen, chart: Chart, scene: Scene) {
  for cell, center in chart.centers {
    size = scene.ridge_in(cell)
    if size == 0.0 { continue }
    heading = chart.headings[cell]
    for (drop, scale, color) in [
      (4.0, 1.0, "#5f4a3a"), (0.0, 0.94, "#94734f"), (-3.0, 0.55, "#b8966a"),
    ] {
      for heap in 0..9 {
        across = 42.0 * size * (F64(heap) / 4.0 - 1.0)
        at = center + heading.perpendicular() * across + heading * (3.0 - across * across / 110.0)
        radius = (22.0 - across.abs() * 0.3) * size * scale
        fill_shape(pen, lump(at + point(0.0, drop), radius, 5, cell + heap), color)
      }
    }
  }
}

// Those on the ice are painted last, and the lettered rocks are painted over the rubble.
pub fn paint_boulders(pen: Pen, chart: Chart, scene: Scene, level: Level) {
  poses = List.filled_by(scene.after.boulders.size, boulder => scene.pose_of(chart, boulder))
  for is_riding in [false, true] {
    for boulder, pose in reverse poses {
      if (pose.lift > 0.5) != is_riding { continue }
      pen.global_alpha = 1.0 - 0.5 * pose.burial
      paint_boulder(pen, pose, level.errands.get(boulder)?.rock, boulder)
    }
  }

  pen.global_alpha = 1.0
}

fn paint_boulder(pen: Pen, pose: Pose, rock: Rock?, seed: Int) {
  radius = if rock is none { 14.0 } else { 17.5 }
  center = center_of(pose)
  spin = point(pose.roll.cos(), pose.roll.sin())
  corners = lump(point(0.0, 0.0), radius, 7, seed + 20).map(corner => center + corner.rotate(spin))
  fill_shape(pen, corners.map(corner => corner + point(3.0, 5.0)), "rgb(25 45 70 / 0.3)")
  fill_shape(pen, corners, color_of(rock))
  stroke(pen, ink, 1.8)
  paint_faces(pen, center, corners)
}

fn center_of(pose: Pose) -> Point { pose.at - point(0.0, 2.0 + 6.0 * pose.lift) }

// The letters go over all else, each edged in its rock's color, so that nothing can hide one.
pub fn paint_letters(pen: Pen, chart: Chart, scene: Scene, level: Level) {
  for rock, errand in level.errands {
    at = center_of(scene.pose_of(chart, rock)) - point(1.0, 1.5)
    write(pen, errand.rock.initial(), at, 17.0, "white", edge: errand.rock.color)
  }
}

// The faces round a boulder's flat top are lit from the upper left.
fn paint_faces(pen: Pen, center: Point, corners: [Point]) {
  top = center - point(2.5, 3.5)
  for i, corner in corners {
    next = corners[(i + 1) % corners.size]
    light = (corner.mix(next, 0.5) - center).normalize_or_zero().dot(point(-0.7, -0.7))
    color = if light > 0.0 {
      "rgb(255 255 255 / {0.42 * light})"
    } else {
      "rgb(20 20 50 / {-0.42 * light})"
    }

    fill_shape(pen, [corner, next, next.mix(top, 0.38), corner.mix(top, 0.38)], color)
  }
}
