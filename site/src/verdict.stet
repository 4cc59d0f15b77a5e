// What the page says when a game is won, and its hints, warnings and words about links.
import icons { Icon }
import ./play
import ./puzzle { Standing }
import ./rocks { Rock }
import ./saves
import ./sharing { LinkToCopy }
import ./stars { Stars }

pub view Triumph() {
  live centuries = play.game.climates.size
  live excess = @centuries - play.level.par

  <section class="triumph light" aria-label="Result">
    <Stars count={play.level.stars_for(@centuries)}/>
    <div id="result">
      <strong>"Found, after {@centuries.with_noun("century", "centuries")}"</strong>
      <small>
        if @excess == 0 {
          "It can't be done in fewer."
        } else {
          "It can be done in {play.level.par}."
        }
      </small>
    </div>
    // After a look, this would take the focus from the timeline, and could scroll the page.
    <button
      class="primary"
      autofocus={not play.has_looked}
      aria-describedby="result"
      on.click={play.open_valley(play.level.id + 1)}
    >
      "Next valley"<Icon name={icons.arrow_right}/>
    </button>
  </section>
}

// site/style.css always keeps room for this, so that nothing moves when a message comes or goes.
const longest_message = mishap(:blueschist, :astray)

pub view Notice() {
  <div class="notice" role="status" data-longest={longest_message}>
    if play.message is some(message) {
      match message {
        :hint(hint) => <p>{hint.in_words()}</p>
        :bad_link => <p>"That link isn't a game."</p>
        :copied => <p>"Link copied."</p>
        :copy_by_hand(link) => <LinkToCopy link={link}/>
      }
    } else if play.is_at_rest and play.shown.stranded_rock() is some(rock) {
      <p>{mishap(play.level.errands[rock].rock, play.shown.standing(rock))}</p>
    } else if saves.has_failed {
      <p>"Your changes couldn't be saved on this device."</p>
    }
  </div>
}

fn mishap(rock: Rock, standing: Standing) -> Text {
  trouble = match standing {
    :sunk => "has gone into a lake"
    :ridged => "is in a ridge, and ridges never move"
    else => "has missed its meadow, and ice can't flow back"
  }

  "The {rock.name} {trouble}. Change a century."
}
