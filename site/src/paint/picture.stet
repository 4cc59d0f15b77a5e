// Paints all that changes during a level, from the ground up.
import ../chart { Chart }
import ../level { Level }
import ../placement { flag_places }
import ../scene { Scene }
import ./boulders { paint_boulders, paint_ridges }
import ./ice { paint_ice, paint_streams }
import ./markers { paint_flag, paint_fork_signs, paint_meadow, paint_meadow_ring }
import ./pen { Pen }
import ./trails { paint_trail_ends, paint_trails }
import ./weather { paint_spray }

pub fn paint_scene(pen: Pen, chart: Chart, level: Level, scene: Scene, trails: [List<Int>]) {
  glacier = scene.settled()
  puzzle = level.puzzle()
  is_delivered =
    List.filled_by(level.errands.size, rock => puzzle.standing(glacier, rock) == :delivered)
  for errand in level.errands { paint_meadow(pen, chart, errand) }
  paint_streams(pen, chart, glacier)
  paint_ridges(pen, chart, scene)
  paint_ice(pen, chart, scene)
  paint_spray(pen, chart, scene)
  paint_trails(pen, chart, scene, level, trails)
  for rock, errand in level.errands { paint_meadow_ring(pen, chart, errand, is_delivered[rock]) }
  paint_fork_signs(pen, chart, glacier)
  paint_boulders(pen, chart, scene, level)

  // Another boulder may be in a ring's cell for now, so the rings go over those, but under the
  // flags.
  paint_trail_ends(pen, chart, scene, level, trails)
  flags = flag_places(chart, puzzle.meadows)
  for rock, errand in level.errands { paint_flag(pen, flags[rock], errand, is_delivered[rock]) }
}
