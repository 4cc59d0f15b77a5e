import icons { Icon }
import widgets/shortcuts
import ./commands { obey }
import ./controls { Centuries, Tools }
import ./map_view { MapView }
import ./notebook { Brief, Notebook }
import ./valley_picker { ValleyPicker }
import ./play
import ./verdict { Notice, Triumph }

view Page() {
  var listener = shortcuts.Listener()
  var is_picking = false

  <div
    class="game dark"
    on.keydown={if @listener.press(event, commands.commands) is some(order) { obey(order) }}
  >
    <header>
      <h1><Icon name={icons.mountain_snow}/>"A Boulder Rides the Glacier"</h1>
      <button class="ghost" aria-label="Valleys" on.click={@is_picking = true}>
        <Icon name={icons.map}/><span class="wide-only">"Valleys"</span>
      </button>
    </header>
    <main>
      <Brief/>
      <div class="stage"><MapView/><Notice/></div>
      <div class="controls">
        if play.is_found { <Triumph/> } else { <Centuries/> }
        <Tools/>
      </div>
      <Notebook/>
    </main>
    if @is_picking { <ValleyPicker on.close={@is_picking = false}/> }
  </div>
}
