import icons { Icon }
import widgets/shortcuts
import ./commands { obey, shortcut_list }
import ./controls { Centuries, Tools }
import ./help { Help }
import ./map_view { MapView }
import ./notebook { Brief, Notebook }
import ./play
import ./saves
import ./sharing { BrowserCopier, Copier, ShareButton }
import ./timeline { Timeline }
import ./valley_picker { ValleyPicker }
import ./verdict { Notice, Triumph }

with Copier = BrowserCopier {}

var listener = shortcuts.Listener()

// A key that's held down would spend a dozen centuries in a moment, so only its first press counts.
// Looking spends nothing, so the arrows may repeat.
fn press(key: KeyEvent) {
  order = @listener.press(key, shortcut_list) else return
  if not key.repeat or order is :earlier | :later { obey(order) }
}

view Page() {
  <div class="game dark" on.keydown={press(event)}>
    <Masthead/>
    <main>
      <Brief/>
      <div class="stage"><MapView/></div>
      <Timeline/>
      <Notice/>
      <div class="controls">
        if play.is_found { <Triumph/> } else { <Centuries/> }
        <Tools/>
      </div>
      <Notebook/>
    </main>
  </div>
}

view Masthead() {
  var is_picking = false
  var is_helping = false

  <header>
    <h1><Icon name={icons.mountain_snow}/>"A Boulder Rides the Glacier"</h1>
    <button class="ghost" aria-label="Valleys" on.click={@is_picking = true}>
      <Icon name={icons.map}/><span class="wide-only">"Valleys"</span>
    </button>
    <ShareButton/>
    <button class="ghost" aria-label="How to play" on.click={@is_helping = true}>
      <Icon name={icons.book_open}/><span class="wide-only">"How to play"</span>
    </button>
    <button
      class="ghost"
      aria-label="Sound"
      aria-pressed={saves.is_sound_on}
      on.click={saves.toggle_sound()}
    >
      <Icon name={if saves.is_sound_on { icons.volume_2 } else { icons.volume_x }}/>
    </button>
  </header>
  if @is_picking { <ValleyPicker on.close={@is_picking = false}/> }
  if @is_helping { <Help on.close={@is_helping = false}/> }
}
