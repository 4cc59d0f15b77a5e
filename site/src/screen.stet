// What the page needs to know about the device.

// site/style.css changes its layout on the same condition.
const upright_query = "(orientation: portrait)"

pub var is_upright = Window.matches_media(upright_query)

task watch_shape {
  loop {
    await Window.wait_for(["resize"])
    @is_upright = Window.matches_media(upright_query)
  }
}
