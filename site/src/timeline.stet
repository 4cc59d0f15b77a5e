// The row of centuries under the map, in which a moment is chosen.
import browser
import icons { Icon }
import page
import widgets/floating
import widgets/menus
import ./century { Climate }
import ./controls { ClimateIcon }
import ./play
import ./screen

pub view Timeline() {
  task follow_moment {
    restart on play.moment, play.game

    await next_draw()
    move_focus()
    loop {
      scroll_to_moment()
      await Window.wait_for(["resize"])
    }
  }

  <div class="timeline" role="group" aria-label="Timeline">
    <ol id="run" tabindex="-1">
      for moment, climate in play.game.climates key moment {
        <Century moment={moment} climate={climate}/>
      }
      for _unused in play.game.climates.size..play.level.par {
        <li class="unused" aria-hidden="true"></li>
      }
    </ol>
    <button
      class="plain now"
      aria-current={not play.is_looking_back}
      on.click={play.look_at(play.chronicle.end())}
    >
      "Now"
    </button>
    <InsertMenu/>
    <button class="ghost" disabled={not play.is_looking_back} on.click={play.remove()}>
      <Icon name={icons.x}/>"Remove"
    </button>
  </div>
}

// The century that's chosen, or at Now the last. It's the only one that Tab stops at.
live nearest = min(play.moment, play.game.climates.size - 1)

view Century(moment: Int, climate: Climate) {
  <li id="century-{moment + 1}" class.hinted={play.advice == some(:change(moment + 1))}>
    <button
      class="plain {climate.name}"
      aria-label="Century {moment + 1}, {climate.name}"
      aria-current={moment == play.moment}
      tabindex={if moment == @nearest { 0 } else { -1 }}
      on.click={play.look_at(moment)}
    >
      <ClimateIcon climate={climate}/>"{moment + 1}"
    </button>
  </li>
}

// It opens on the side that's away from the map.
view InsertMenu() {
  <menus.Menu
    id="insert"
    class="ghost"
    disabled={not play.is_looking_back}
    popup_label="Insert before century {play.moment + 1}"
    placement={floating.Placement { side: if screen.is_upright { :bottom } else { :right } }}
  >
    view label() { <Icon name={icons.plus}/>"Insert" }
    for climate in Climate.all {
      <menus.MenuItem
        aria-label="Insert a {climate.name} century"
        aria-keyshortcuts="{Int(climate) + 1}"
        on.click={play.insert(climate)}
      >
        <ClimateIcon climate={climate}/>{climate.label}
      </menus.MenuItem>
    }
  </menus.Menu>
}

// A focus that stayed behind would make Enter go back there, and tell a screen reader nothing.
fn move_focus() {
  if Window.find("#run:focus, #run :focus, .now:focus", "").is_empty() { return }
  Window.focus_match(".timeline [aria-current=true]", 0)
}

// Scrolls just far enough to show the century and its neighbors. The browser's own way of doing
// that could scroll the whole page too.
fn scroll_to_moment() {
  frame = page.rect("#run") else return
  century = page.rect("#century-{@nearest + 1}") else return
  short_by = max(frame.x - (century.x - century.width), 0.0)
  over_by = max(century.x + 2.0 * century.width - (frame.x + frame.width), 0.0)
  document.element("ol#run").scroll_by(over_by - short_by, 0.0)
}
