// What the page needs to know about the device.
import browser
import ./landform { map_breadth, map_length }

// site/style.css changes its layout on the same condition.
const upright_query = "(orientation: portrait), (max-width: 35rem)"

pub var is_upright = Window.matches_media(upright_query)

// How many of a canvas's pixels go to each unit of the map.
pub var density = fitting_density()

task watch_size {
  loop {
    await Window.wait_for(["resize"])
    @is_upright = Window.matches_media(upright_query)
    @density = fitting_density()
  }
}

// This goes up in halves, so that the land isn't painted again for every small change of size.
fn fitting_density() -> F64 {
  (width, height) = Window.size()
  scale = min(F64(max(width, height)) / map_length, F64(min(width, height)) / map_breadth)
  ((0.8 * scale * window.device_pixel_ratio * 2.0).ceil() / 2.0).clamp(1.0, 2.0)
}
