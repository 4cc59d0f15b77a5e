// The address in the browser's bar, and its place in the tab's history.
import browser
import page
import ./link { Request, request_in }

// The page's address, with no query or fragment.
pub fn plain() -> Text { window.location.origin + window.location.pathname }

pub fn request() -> Request { request_in(Window.address()) }

// Otherwise a reload would open the link again, in place of the game that was on the screen.
pub fn forget_link() {
  if request() is not :nothing {
    window.history.replace_state(window.history.state, "", plain())
  }
}

// A name for this page of the tab's history, which lasts through reloads, Back and Forward.
pub fn page_name() -> Text {
  if window.history.state?.as_text() is some(name) { return name }
  name = page.uuid()
  window.history.replace_state(name, "")
  name
}
