// The map of the valley.
import browser
import ./chart { Chart }
import ./paint/land { paint_land }
import ./paint/pen { density, fresh_pen }

pub view MapView(chart: Chart) {
  task draw_land {
    restart on chart

    await next_draw()
    canvas = document.element("canvas#land")
    if fresh_pen(canvas) is some(pen) { paint_land(pen, chart) }
  }

  <div class="map">
    <canvas
      id="land"
      width={chart.width * density}
      height={chart.height * density}
      aria-hidden="true"
    ></canvas>
  </div>
}
