// The address in the browser's bar.
import browser
import ./link { Request, request_in }

// The page's own address, with no query or fragment.
pub fn own() -> Text { window.location.origin + window.location.pathname }

pub fn request() -> Request { request_in(Window.address()) }

// Otherwise a reload would open the link again, in place of the tab's own game.
pub fn forget_link() {
  if request() is not :nothing { window.history.replace_state(none, "", own()) }
}
