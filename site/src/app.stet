import ./campaign { levels }
import ./chart { Chart }
import ./map_view { MapView }

live chart = Chart(levels[0], false)

view Page() {
  <main><MapView chart={@chart}/></main>
}
