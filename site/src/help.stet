// The dialog that gives the rules.
import icons { Icon }
import widgets/dialog
import widgets/shortcuts
import ./century { Climate }
import ./commands { shortcut_list }
import ./controls { ClimateIcon }
import ./glacier { boulder_height }

pub view Help(on.close) {
  <dialog.Dialog class="folio help light" aria-label="How to play" on.close={on.close()}>
    <header>
      <h2>"How to play"</h2>
      <button class="ghost icon" aria-label="Close" on.click={on.close()}>
        <Icon name={icons.x}/>
      </button>
    </header>
    <p>
      "Leave each lettered rock in the meadow that flies its flag, with no ice over it. "
      "All you can choose is the weather. Par is the fewest centuries that it can take."
    </p>
    <ul class="climates">
      for climate in Climate.all {
        <li class="{climate.name}">
          <strong><ClimateIcon climate={climate}/>{climate.label}</strong>
          {explanation_of(climate)}
        </li>
      }
    </ul>
    <div class="rules">
      <section>
        <h3>"Boulders"</h3>
        <p>"A boulder rides with the ice, and drops where the ice melts from under it."</p>
        <p>
          "One that lies alone is pushed ahead of the ice. Two or more make a ridge, which never moves, and which the ice flows over."
        </p>
        <p>"Ice that reaches a lake melts there, and leaves its boulders for good."</p>
      </section>
      <section>
        <h3>"Forks"</h3>
        <p>"Ice takes the lower route, which has the blue sign and the stream."</p>
        <p>
          "Each boulder in a ridge adds {boulder_height} m to its arm of the valley. "
          "It counts only as far as that arm's next fork, meeting or lake."
        </p>
        <p>"A tongue that's cut off turns grey. It stops moving, but it still melts."</p>
      </section>
      <section class="keys">
        <h3>"Keys"</h3>
        <shortcuts.Sheet commands={shortcut_list}/>
      </section>
    </div>
    <p class="muted">"Point at a century's button to see what it would do."</p>
  </dialog.Dialog>
}

table explanation_of(climate: Climate) -> Str {
  :snowy => "Snow at each glacier's head pushes its ice, and all that rides on it, two steps."
  :mild  => "Every tongue melts back one step, and then snow pushes the ice one step."
  :warm  => "Every tongue melts back two steps. No snow falls, and nothing is carried."
}
