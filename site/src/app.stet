import ./campaign { levels }
import ./chart { Chart }
import ./glacier { Glacier }
import ./map_view { MapView }
import ./scene { Scene }

live chart = Chart(levels[0], false)

view Page() {
  <main>
    <MapView
      chart={@chart}
      level={levels[0]}
      scene={Scene.still(Glacier(levels[0].puzzle().start))}
    />
  </main>
}
