// Paints all that changes during a level, from the ground up.
import ../chart { Chart }
import ../level { Level }
import ../scene { Scene }
import ./boulders { paint_boulders, paint_ridges }
import ./ice { paint_ice, paint_streams }
import ./pen { Pen }

pub fn paint_scene(pen: Pen, chart: Chart, level: Level, scene: Scene) {
  paint_streams(pen, chart, scene)
  paint_ridges(pen, chart, scene)
  paint_ice(pen, chart, scene)
  paint_boulders(pen, chart, scene, level)
}
