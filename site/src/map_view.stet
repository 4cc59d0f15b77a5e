// The map is two canvases. The land is painted once for a level, and the ice is painted over it.
import browser
import ./chart { Chart }
import ./description { describe }
import ./level { Level }
import ./paint/land { paint_land }
import ./paint/pen { density, fresh_pen }
import ./paint/picture { paint_scene }
import ./scene { Scene }
import ./terrain { bleed }

pub view MapView(chart: Chart, level: Level, scene: Scene) {
  task draw_land {
    restart on chart

    await next_draw()
    if fresh_pen(document.element("canvas#land")) is some(pen) { paint_land(pen, chart) }
  }

  task draw_scene {
    restart on chart, level, scene

    await next_draw()
    if fresh_pen(document.element("canvas#scene")) is some(pen) {
      paint_scene(pen, chart, level, scene)
    }
  }

  live width = (chart.width + 2.0 * bleed) * density
  live height = (chart.height + 2.0 * bleed) * density

  <div class="map">
    <canvas id="land" width={@width} height={@height} aria-hidden="true"></canvas>
    <canvas
      id="scene"
      width={@width}
      height={@height}
      role="img"
      aria-label={describe(level, scene.after)}
    ></canvas>
  </div>
}
