import icons { Icon }
import widgets/shortcuts
import ./chart { Chart }
import ./commands { obey }
import ./controls { Centuries, Tools }
import ./map_view { MapView }
import ./notebook { Brief, Notebook }
import ./play
import ./scene { Scene }
import ./screen

live current_chart = Chart(play.level, screen.is_upright)

view Page() {
  var listener = shortcuts.Listener()

  <div
    class="game dark"
    on.keydown={if @listener.press(event, commands.commands) is some(order) { obey(order) }}
  >
    <header>
      <h1><Icon name={icons.mountain_snow}/>"A Boulder Rides the Glacier"</h1>
    </header>
    <main>
      <Brief/>
      <div class="stage">
        <MapView chart={@current_chart} level={play.level} scene={Scene.still(play.game.glacier)}/>
      </div>
      <div class="controls">
        <Centuries/>
        <Tools/>
      </div>
      <Notebook/>
    </main>
  </div>
}
