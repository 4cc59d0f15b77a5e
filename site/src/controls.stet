// The buttons under the map.
import icons { Icon }
import ./century { Climate }
import ./forecast
import ./play

pub view ClimateIcon(climate: Climate) {
  match climate {
    :snowy => <Icon name={icons.snowflake}/>
    :mild => <Icon name={icons.cloud_sun}/>
    :warm => <Icon name={icons.sun}/>
  }
}

pub view Centuries() {
  // A win takes these buttons away before they can hear the pointer leave.
  <div
    class="centuries"
    role="group"
    aria-label={
      if play.is_looking_back {
        "Replace century {play.moment + 1}"
      } else {
        "Choose the next century"
      }
    }
    on.mount={forecast.hide()}
  >
    for climate in Climate.all { <CenturyButton climate={climate}/> }
  </div>
}

view CenturyButton(climate: Climate) {
  <button
    class="plain century {climate.name}"
    class.hinted={play.advice is some(:choose(advised, _)) and advised == climate}
    aria-label="{climate.label} century"
    aria-describedby="effect-{climate.name}"
    disabled={play.shown.is_won()}
    on.click={play.choose(climate)}
    on.pointerenter={forecast.show(climate)}
    on.pointerleave={forecast.hide()}
    on.keyup={if event.key == "Tab" { forecast.show(climate) }}
    on.blur={if forecast.climate == climate { forecast.hide() }}
  >
    <ClimateIcon climate={climate}/>
    <strong>{climate.label}</strong>
    <small id="effect-{climate.name}">{effect_of(climate)}</small>
    <kbd>"{Int(climate) + 1}"</kbd>
  </button>
}

fn effect_of(climate: Climate) -> Text {
  if climate.melt == 0 { return "Snow pushes {climate.snow}" }
  if climate.snow == 0 { return "Ends melt {climate.melt}" }
  "Melt {climate.melt}, push {climate.snow}"
}

pub view Tools() {
  <div class="tools">
    <button
      class="ghost"
      disabled={not play.chronicle.history.can_undo()}
      on.click={play.step_back()}
    >
      <Icon name={icons.undo_2}/>"Undo"
    </button>
    <button
      class="ghost"
      disabled={not play.chronicle.history.can_redo()}
      on.click={play.step_forward()}
    >
      <Icon name={icons.redo_2}/>"Redo"
    </button>
    <button class="ghost" disabled={play.game.climates.is_empty()} on.click={play.start_over()}>
      <Icon name={icons.rotate_ccw}/>"Start over"
    </button>
    <button class="ghost" disabled={play.shown.is_won()} on.click={play.ask_for_hint()}>
      <Icon name={icons.lightbulb}/>"Hint"
    </button>
  </div>
}
