// The dialog that gives the rules.
import icons { Icon }
import widgets/dialog
import widgets/shortcuts
import ./century { Climate }
import ./commands { shortcut_list }
import ./controls { ClimateIcon }
import ./glacier { boulder_height }
import ./link { most_centuries }

pub view Help(on.close) {
  <dialog.Dialog class="folio help light" aria-label="How to play" on.close={on.close()}>
    <header>
      <h2>"How to play"</h2>
      <button class="ghost icon" aria-label="Close" on.click={on.close()}>
        <Icon name={icons.x}/>
      </button>
    </header>
    <p>
      "Leave each lettered rock in the meadow that flies its flag, with no ice over it. "
      "All you can choose is the weather. Par is the fewest centuries that it can take."
    </p>
    <ul class="climates">
      for climate in Climate.all {
        <li class="{climate.name}">
          <strong><ClimateIcon climate={climate}/>{climate.label}</strong>
          {explanation_of(climate)}
        </li>
      }
    </ul>
    <div class="rules">
      <section>
        <h3>"Boulders"</h3>
        <p>"A boulder rides with the ice, and drops where the ice melts from under it."</p>
        <p>
          "One that lies alone is pushed ahead of the ice. Two or more make a ridge, which never moves, and which the ice flows over."
        </p>
        <p>"Ice that reaches a lake melts there, and leaves its boulders for good."</p>
      </section>
      <section>
        <h3>"Forks"</h3>
        <p>"Ice takes the lower route, which has the blue sign and the stream."</p>
        <p>
          "Each boulder in a ridge adds {boulder_height} m to its arm of the valley. "
          "It counts only as far as that arm's next fork, meeting or lake."
        </p>
        <p>"A tongue that's cut off turns grey. It stops moving, but it still melts."</p>
      </section>
      <section class="keys">
        <h3>"Keys"</h3>
        <shortcuts.Sheet commands={shortcut_list}/>
      </section>
      <section>
        <h3>"Looking back"</h3>
        <p>
          "Choose a century in the timeline under the map to see the moment just before it, or Now to see the end. A long timeline scrolls sideways."
        </p>
        <p>
          "Looking changes nothing. A hint is for the moment shown, and if there's no way to win from there, it marks the century to change."
        </p>
      </section>
      <section>
        <h3>"Changing a century"</h3>
        <p>
          "While you look back, Snowy, Mild or Warm replaces the chosen century. Insert puts a new one before it, and Remove takes it out."
        </p>
        <p>
          "Later centuries keep their weather and are worked out afresh, as far as the first win. Undo takes back the whole edit."
        </p>
      </section>
      <section>
        <h3>"Trails"</h3>
        <p>
          "Each lettered rock leaves a trail in its own color, through every step that it takes in the whole game."
        </p>
        <p>
          "The trail is strong up to the moment shown, and faint from there to a hollow ring, where the rock ends up."
        </p>
      </section>
      <section>
        <h3>"Sharing"</h3>
        <p>
          "Share "
          <Icon name={icons.share_2}/>
          " copies a link to this valley and all of its centuries. A friend who opens it can look back, ask for a hint, edit and play on. "
          "A link holds up to {most_centuries.with_commas()} centuries."
        </p>
        <p>
          "A link never replaces your unfinished game in its valley. Choose the valley to go back to yours. "
          "If you have none there, the link's game is kept once you play or change a century. "
          "After you've played or changed one, a win counts either way."
        </p>
      </section>
    </div>
    <p class="muted">"Point at a century's button to see what it would do."</p>
  </dialog.Dialog>
}

table explanation_of(climate: Climate) -> Str {
  :snowy => "Snow at each glacier's head pushes its ice, and all that rides on it, two steps."
  :mild  => "Every tongue melts back one step, and then snow pushes the ice one step."
  :warm  => "Every tongue melts back two steps. No snow falls, and nothing is carried."
}
