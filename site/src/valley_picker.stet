// The dialog in which a valley is chosen.
import icons { Icon }
import storage
import widgets/dialog
import ./campaign { levels }
import ./chart { Chart }
import ./game { Game }
import ./journal { KeptGames }
import ./level { Level }
import ./play
import ./stars { Stars }

pub view ValleyPicker(on.close) {
  var kept = play.kept_games()
  live other_tabs = storage.watch(play.games_key, on.outside_change: @kept = play.kept_games())
  live earned = levels.sum(stars_in)
  live explored = play.records.best.count((id, _) => id > levels.size)
  live frontier = play.records.first_unsolved(levels.size + 1)

  fn pick(id: Int) {
    play.open_valley(id)
    on.close()
  }

  <dialog.Dialog class="folio light" aria-label="Valleys" on.close={on.close()}>
    <header>
      <h2>"Valleys"</h2>
      <p class="earned-stars">"{@earned} of {3 * levels.size} stars"</p>
      <button class="ghost icon" aria-label="Close" on.click={on.close()}>
        <Icon name={icons.x}/>
      </button>
    </header>
    <div class="valleys">
      for level in levels {
        <ValleyTile level={level} kept={@kept} on.pick={pick(level.id)}/>
      }
    </div>
    <footer class="uncharted">
      <p>
        <strong>"Uncharted valleys"</strong>
        <small>"They never run out, and each can be solved. {@explored} solved so far."</small>
      </p>
      <button on.click={pick(@frontier)}>
        <Icon name={icons.compass}/>"Explore valley {@frontier}"
      </button>
    </footer>
  </dialog.Dialog>
}

fn stars_in(level: Level) -> Int {
  play.records.best.get(level.id).map(best => level.stars_for(best)) else 0
}

view ValleyTile(level: Level, kept: KeptGames, on.pick) {
  live is_open = level.id == play.level.id
  live used = Game.taken_up(level.puzzle(), kept.game_in(level.id).climates).climates.size

  <button
    class="plain valley"
    aria-label={level.title}
    aria-describedby="record-{level.id}"
    aria-current={@is_open}
    autofocus={@is_open}
    on.click={on.pick()}
  >
    <Sketch level={level}/>
    <strong>"{level.id}. {level.title}"</strong>
    <span id="record-{level.id}" class="record">
      if @used > 0 { <span class="used">"{@used} used"</span> }
      <Stars count={stars_in(level)}/>
      if play.records.best.get(level.id) is some(best) {
        <small>"Best {best}, par {level.par}"</small>
      } else {
        <small>"Par {level.par}"</small>
      }
    </span>
  </button>
}

view Sketch(level: Level) {
  live chart = Chart(level, false)
  live ice = level.puzzle().start.ice

  <svg class="sketch" viewBox="0 30 1080 620" aria-hidden="true">
    for is_icy in [false, true] {
      for number, link in @chart.links key number {
        if @ice[link.to] != is_icy { continue }
        (from, to) = (@chart.centers[link.from], @chart.centers[link.to])
        <line class.icy={is_icy} x1={from.x} y1={from.y} x2={to.x} y2={to.y}/>
      }
    }
    for lake in @chart.lakes() {
      <circle cx={@chart.centers[lake].x} cy={@chart.centers[lake].y} r="52" fill="#52b2c4"/>
    }
    for errand in level.errands key errand.meadow {
      meadow = @chart.centers[errand.meadow]
      <circle class="meadow" cx={meadow.x} cy={meadow.y} r="34" fill={errand.rock.color}/>
    }
  </svg>
}
