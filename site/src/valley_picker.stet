// The dialog in which a valley is chosen.
import icons { Icon }
import widgets/dialog
import ./campaign { level_numbered, levels }
import ./chart { Chart }
import ./game { Game }
import ./journal { KeptGames, visited_valleys }
import ./level { Level }
import ./play
import ./saves
import ./stars { Stars }

// A made-up valley has to be made before its par is known, and that can take a tenth of a second.
const tiles_in_page = 4

pub view ValleyPicker(on.close) {
  live kept = saves.follow_kept_games()
  live earned = levels.sum(stars_in)
  live explored = saves.records.best.count((id, _) => id > levels.size)
  live frontier = saves.records.first_unsolved(levels.size + 1)
  live visited = visited_valleys(saves.records, @kept.games, levels.size + 1)

  fn pick(id: Int) {
    play.open_valley(id)
    on.close()
  }

  <dialog.Dialog class="folio light" aria-label="Valleys" on.close={on.close()}>
    <header>
      <h2>"Valleys"</h2>
      <p class="earned-stars">"{@earned} of {3 * levels.size} stars"</p>
      <button class="ghost icon" aria-label="Close" on.click={on.close()}>
        <Icon name={icons.x}/>
      </button>
    </header>
    <div class="valleys">
      for level in levels {
        <ValleyTile level={level} kept={@kept.games} on.pick={pick(level.id)}/>
      }
    </div>
    <footer class="uncharted">
      <p>
        <strong>"Uncharted valleys"</strong>
        <small>"They never run out, and each can be solved. {@explored} solved so far."</small>
      </p>
      <button on.click={pick(@frontier)}>
        <Icon name={icons.compass}/>"Explore valley {@frontier}"
      </button>
    </footer>
    if not @visited.is_empty() {
      <MadeUpValleys ids={@visited} kept={@kept.games} on.pick={pick(value)}/>
    }
  </dialog.Dialog>
}

// Shows a few at a time, beginning with those round the valley that's open.
view MadeUpValleys(ids: List<Int>, kept: KeptGames, on.pick: Int) {
  var chosen: Int? = none
  live pages = ids.chunks(tiles_in_page).map(page => page.list())
  live home = @pages.find_last_where(page => page[0] <= play.level.id) else 0

  // Another tab can shorten the list, by starting a game over.
  live shown = min(@chosen else @home, @pages.size - 1)

  <div class="valleys">
    for id in @pages[@shown] {
      <MadeUpTile id={id} kept={kept} may_focus={@chosen is none} on.pick={on.pick(id)}/>
    }
  </div>
  if @pages.size == 1 { return }
  <nav class="pager" aria-label="Uncharted valleys">
    <button
      class="ghost icon"
      aria-label="Earlier valleys"
      disabled={@shown == 0}
      on.click={@chosen = @shown - 1}
    >
      <Icon name={icons.chevron_left}/>
    </button>
    <select aria-label="Valleys to show" value={@shown} on.change={@chosen = value}>
      for number, page in @pages key number { <option value={number}>{span_of(page)}</option> }
    </select>
    <button
      class="ghost icon"
      aria-label="Later valleys"
      disabled={@shown == @pages.size - 1}
      on.click={@chosen = @shown + 1}
    >
      <Icon name={icons.chevron_right}/>
    </button>
  </nav>
}

fn span_of(ids: [Int]) -> Text {
  if ids.size == 1 { "Valley {ids[0]}" } else { "Valleys {ids[0]} to {ids[ids.size - 1]}" }
}

view MadeUpTile(id: Int, kept: KeptGames, may_focus: Bool, on.pick) {
  live level = level_numbered(id)

  <ValleyTile level={@level} kept={kept} may_focus={may_focus} on.pick={on.pick()}/>
}

fn stars_in(level: Level) -> Int {
  saves.records.best.get(level.id).map(best => level.stars_for(best)) else 0
}

view ValleyTile(level: Level, kept: KeptGames, may_focus: Bool = true, on.pick) {
  live is_open = level.id == play.level.id
  live used = Game.taken_up(level.puzzle(), kept.game_in(level.id).climates).climates.size

  <button
    class="plain valley"
    aria-label={level.title}
    aria-describedby="record-{level.id}"
    aria-current={@is_open}
    autofocus={@is_open and may_focus}
    on.click={on.pick()}
  >
    <Sketch level={level}/>
    <strong>"{level.id}. {level.title}"</strong>
    <span id="record-{level.id}" class="record">
      if @used > 0 { <span class="used">"{@used} used"</span> }
      <Stars count={stars_in(level)}/>
      if saves.records.best.get(level.id) is some(best) {
        <small>"Best {best}, par {level.par}"</small>
      } else {
        <small>"Par {level.par}"</small>
      }
    </span>
  </button>
}

view Sketch(level: Level) {
  live chart = Chart(level, false)
  live ice = level.puzzle().start.ice

  <svg class="sketch" viewBox="0 30 1080 620" aria-hidden="true">
    for is_icy in [false, true] {
      for number, segment in @chart.segments key number {
        if @ice[segment.to] != is_icy { continue }
        (from, to) = (@chart.centers[segment.from], @chart.centers[segment.to])
        <line class.icy={is_icy} x1={from.x} y1={from.y} x2={to.x} y2={to.y}/>
      }
    }
    for lake in @chart.lakes() {
      <circle cx={@chart.centers[lake].x} cy={@chart.centers[lake].y} r="52" fill="#52b2c4"/>
    }
    for errand in level.errands key errand.meadow {
      meadow = @chart.centers[errand.meadow]
      <circle class="meadow" cx={meadow.x} cy={meadow.y} r="34" fill={errand.rock.color}/>
    }
  </svg>
}
