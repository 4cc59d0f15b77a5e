// The geologist's notebook, which says in words what the map shows.
import ./forks { forks_of }
import ./play

pub view Brief() {
  <section class="brief light">
    <p class="eyebrow">"Valley {play.level.id}"</p>
    // On a phone the notebook is out of sight, so the count is repeated here.
    <p class="pocket-tally" aria-hidden="true">{tally()}</p>
    <h2>{play.level.title}</h2>
    <p>{play.level.lesson}</p>
  </section>
}

fn tally() -> Text { "{play.game.climates.size} used, par {play.level.par}" }

pub view Notebook() {
  <aside class="notebook light" aria-label="Field notebook">
    <Rocks/>
    <Tally/>
    <Routes/>
    <IceLedger/>
  </aside>
}

view Rocks() {
  <section>
    <h3>
      if play.is_found { "The geologist's notes" } else { "Rocks to deliver" }
    </h3>
    <ul class="rocks" aria-live="polite">
      for number, errand in play.level.errands key number {
        standing = play.shown.standing(number)
        <li class.delivered={standing == :delivered} class.stranded={standing.is_stranded}>
          <span class="specimen" style.background-color={errand.rock.color} aria-hidden="true">
            {errand.rock.initial()}
          </span>
          <strong>{errand.rock.label}</strong>
          <small>
            if play.is_found { {errand.rock.field_note} } else { {standing.label} }
          </small>
        </li>
      }
    </ul>
  </section>
}

view Tally() {
  <section>
    <h3>
      "Centuries" <span class="tally">{tally()}</span>
    </h3>
  </section>
}

view Routes() {
  live all_forks = forks_of(play.shown.glacier)

  if @all_forks.is_empty() { return }
  <section>
    <h3>"Ice takes the lower route"</h3>
    for fork in @all_forks {
      <ul class="routes">
        for arm in fork.arms {
          <li class.taken={arm.is_taken}>
            <span>{play.level.landform.reaches[arm.reach].name}</span>
            if arm.ridges > 0 { <small>"{arm.floor} + {arm.ridges} of ridge"</small> }
            <b>"{arm.height()} m"</b>
          </li>
        }
      </ul>
    }
  </section>
}

view IceLedger() {
  live glacier = play.shown.glacier

  <section>
    <h3>"Units of ice"</h3>
    <dl class="ledger">
      <div><dt>"At first"</dt><dd>"{@glacier.first_ice}"</dd></div>
      <div><dt>"Snowfall"</dt><dd>"+{@glacier.snowfall}"</dd></div>
      <div><dt>"Melt"</dt><dd>"−{@glacier.melt}"</dd></div>
      <div><dt>"Now"</dt><dd>"{@glacier.units()}"</dd></div>
    </dl>
  </section>
}
