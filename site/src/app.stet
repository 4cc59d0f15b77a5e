import icons { Icon }
import widgets/shortcuts
import ./commands { obey }
import ./controls { Centuries, Tools }
import ./map_view { MapView }
import ./notebook { Brief, Notebook }

view Page() {
  var listener = shortcuts.Listener()

  <div
    class="game dark"
    on.keydown={if @listener.press(event, commands.commands) is some(order) { obey(order) }}
  >
    <header>
      <h1><Icon name={icons.mountain_snow}/>"A Boulder Rides the Glacier"</h1>
    </header>
    <main>
      <Brief/>
      <div class="stage"><MapView/></div>
      <div class="controls">
        <Centuries/>
        <Tools/>
      </div>
      <Notebook/>
    </main>
  </div>
}
