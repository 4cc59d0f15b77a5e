// Plays each century on the map. The game itself never waits, so the films queue up behind it.
import ./film { Film }
import ./sound

pub var reel = List<Film>()
pub var progress = 0.0

pub live is_playing = not @reel.is_empty()

pub fn show(take film: Film) {
  if Window.matches_media("(prefers-reduced-motion: reduce)") {
    sound.accompany(film.scene_at(1.0))
  } else {
    @reel.push(film)
  }
}

pub fn stop() {
  @reel = []
  @progress = 0.0
}

task run {
  run while @is_playing

  var last_frame = await Window.next_frame()
  loop {
    now = await Window.next_frame()

    // A hidden tab gets no frames, so a long gap counts as a short one.
    advance(min(now - last_frame, 100.0) / 1000.0)
    last_frame = now
  }
}

// The further behind the map is, the faster it plays.
fn advance(seconds: F64) {
  film = @reel.first() else return
  earlier = @progress
  @progress += seconds * F64(@reel.size * @reel.size) / film.seconds()
  if earlier == 0.0 or film.step_at(@progress) > film.step_at(earlier) {
    sound.accompany(film.scene_at(@progress))
  }

  if @progress >= 1.0 {
    _ = @reel.remove(0)
    @progress = 0.0
  }
}
