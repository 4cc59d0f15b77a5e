// The Share button, and the link that's shown if it can't be copied.
import browser
import icons { Icon }
import ./address
import ./link { link_to }
import ./play

// A test can't make the browser refuse, so the clipboard is behind a port that it can fake.
pub port Copier {
  write(text: Str) within forever -> copied | refused
}

pub data BrowserCopier {}

pub BrowserCopier is Copier {
  fn write(self, text: Str) -> Copier.write {
    if await Clipboard.write(text) { :copied } else { :refused }
  }
}

live game_link = link_to(play.level.id, play.game.climates)

pub view ShareButton() {
  <button class="ghost" aria-label="Share" disabled={@game_link is none} on.click={share()}>
    <Icon name={icons.share_2}/><span class="wide-only">"Share"</span>
  </button>
}

action share() {
  restart if running

  asked = (@game_link, play.moment)
  text = @game_link?.address_on(address.plain()) else return
  if await Copier.write(text) is :copied {
    // A browser may ask before it copies, and the game can move on meanwhile.
    if (@game_link, play.moment) == asked { play.say(:copied) }
  } else {
    play.say(:copy_by_hand(text))
    Window.focus("link")
  }
}

// A link can be far longer than the message strip, so it's in a field, where it's selected whole.
pub view LinkToCopy(link: Str) {
  <p class="by-hand">
    <label for="link">"Copy this link:"</label>
    <input id="link" readonly value={link} on.focus={select_link()} on.click={select_link()}/>
  </p>
}

fn select_link() { document.element("input#link").select() }
