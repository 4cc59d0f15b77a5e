// The map is two canvases. The land is painted once for a level, and the ice is painted over it.
import browser
import ./chart { Chart }
import ./description { describe }
import ./film { Film }
import ./forecast
import ./paint/boulders { paint_letters }
import ./paint/outlook { paint_forecast }
import ./paint/geologist { paint_geologist }
import ./paint/land { paint_land }
import ./paint/pen { Pen, fresh_pen }
import ./paint/picture { paint_scene }
import ./paint/weather { Weather, paint_weather }
import ./play
import ./projector
import ./scene { Scene }
import ./screen
import ./terrain { bleed }
import ./trail { trail_of }

live layout = Chart(play.level, screen.is_upright)
live width = (@layout.width + 2.0 * bleed) * screen.density
live height = (@layout.height + 2.0 * bleed) * screen.density
live trails = List.filled_by(play.game.puzzle.meadows.size, rock => trail_of(play.game, rock))
live outcome = if play.is_looking_back { some(play.game.glacier) } else { none }
live label = describe(play.level, play.shown.glacier, outcome: @outcome)

pub view MapView() {
  // A browser that restarts its graphics gives each canvas back blank.
  var wipes = 0

  fn watch_for_wipes(canvas: HTMLCanvasElement) { canvas.on_contextrestored(_ => @wipes += 1) }

  task keep_land_painted {
    restart on @layout, screen.density, @wipes

    await next_draw()
    if fresh_pen(document.element("canvas#land"), screen.density) is some(pen) {
      paint_land(pen, @layout, play.level)
    }
  }

  task keep_scene_painted {
    restart on @layout,
      screen.density,
      @wipes,
      play.shown,
      @trails,
      projector.progress,
      projector.is_playing,
      forecast.climate

    await next_draw()
    repaint_scene()
  }

  <div class="map">
    <canvas
      id="land"
      width={@width}
      height={@height}
      aria-hidden="true"
      on.mount={watch_for_wipes(element)}
    ></canvas>
    <canvas
      id="scene"
      width={@width}
      height={@height}
      role="img"
      aria-label={@label}
      on.mount={watch_for_wipes(element)}
    ></canvas>
  </div>
}

fn repaint_scene() {
  pen = fresh_pen(document.element("canvas#scene"), screen.density) else return
  if projector.reel.first() is some(film) { paint_in_motion(pen, film) } else { paint_at_rest(pen) }
}

fn paint_in_motion(pen: Pen, film: Film) {
  scene = film.scene_at(projector.progress)
  paint_scene(pen, @layout, play.level, scene, @trails)
  paint_letters(pen, @layout, scene, play.level)

  // When the films are racing to catch up, their weather would only flicker.
  weather = Weather { climate: film.climate, progress: projector.progress }
  if projector.reel.size <= 2 { paint_weather(pen, @layout, weather) }
}

fn paint_at_rest(pen: Pen) {
  scene = Scene.still(play.shown.glacier)
  paint_scene(pen, @layout, play.level, scene, @trails)
  if play.is_found {
    paint_geologist(pen, @layout, play.level)
  } else if forecast.climate is some(climate) {
    paint_forecast(pen, @layout, play.level, Film(play.shown.glacier, climate))
  }

  paint_letters(pen, @layout, scene, play.level)
}
