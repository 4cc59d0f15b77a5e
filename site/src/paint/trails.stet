// Paints each lettered rock's trail, and the ring where it ends up.
import browser
import ../chart { Chart, Segment }
import ../level { Level }
import ../placement { lane_at, ring_place, ring_radius }
import ../point { Point, distance }
import ../scene { Scene }
import ./pen { Pen, add_circle, ink, stroke, stroke_line }

const pieces_in_segment = 12

// A trail is a solid line, so that it can't be taken for the forecast's dots.
pub fn paint_trails(pen: Pen, chart: Chart, scene: Scene, level: Level, trails: [List<Int>]) {
  for rock, cells in trails {
    if cells.size == 1 { continue }
    points = points_along(chart, cells, rock)
    reached = pieces_behind(scene, cells, rock)
    color = level.errands[rock].rock.color

    // The faint part stops at the ring's edge, to leave it hollow.
    ring = ring_place(chart, cells[cells.size - 1], rock)
    tip = points[points.size - 1]
    ahead = points[reached..] + List.filled_by(6, step => tip.mix(ring, F64(step) / 6.0))
    to_ring = ahead.find_where(at => distance(at, ring) < ring_radius) else ahead.size
    pen.global_alpha = 0.55
    stroke_line(pen, ahead[..to_ring], "white", 9.0)
    stroke(pen, color, 6.0)
    pen.global_alpha = 1.0
    stroke_line(pen, points[..reached + 1], ink, 8.0)
    stroke(pen, color, 6.0)
  }
}

fn points_along(chart: Chart, cells: [Int], rock: Int) -> List<Point> {
  var points = List<Point>()
  for i in 1..cells.size {
    segment = Segment { from: cells[i - 1], to: cells[i] }
    for piece in (if i == 1 { 0 } else { 1 })..=pieces_in_segment {
      points.push(lane_at(chart, segment, F64(piece) / F64(pieces_in_segment), rock))
    }
  }

  points
}

// How far along its trail a rock has come. In a film that can be partway between two cells.
fn pieces_behind(scene: Scene, cells: [Int], rock: Int) -> Int {
  (was, now) = (scene.before.boulders[rock].cell, scene.after.boulders[rock].cell)
  segments = cells.find(was) else panic("the rock is off its trail")
  share = if was == now { 0.0 } else { scene.share }
  segments * pieces_in_segment
    + (share * F64(pieces_in_segment)).to_int_clamped(0, pieces_in_segment)
}

// A rock that has come to the end of its trail takes its ring's place.
pub fn paint_trail_ends(pen: Pen, chart: Chart, scene: Scene, level: Level, trails: [List<Int>]) {
  for rock, cells in trails {
    end = cells[cells.size - 1]
    if scene.settled().boulders[rock].cell == end { continue }
    pen.begin_path()
    add_circle(pen, ring_place(chart, end, rock), ring_radius)
    stroke(pen, ink, 6.5)
    stroke(pen, level.errands[rock].rock.color, 4.0)
  }
}
