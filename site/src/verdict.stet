// What the page says when a game is won, or when a rock can no longer be delivered.
import icons { Icon }
import ./play
import ./stars { Stars }

pub view Triumph() {
  live centuries = play.game.climates.size
  live excess = @centuries - play.level.par

  <section class="triumph light" aria-label="Result">
    <Stars count={play.level.stars_for(@centuries)}/>
    <div id="result">
      <strong>"Found, after {@centuries.with_noun("century", "centuries")}"</strong>
      <small>
        if @excess == 0 {
          "It can't be done in fewer."
        } else {
          "It can be done in {play.level.par}."
        }
      </small>
    </div>
    <button
      class="primary"
      autofocus
      aria-describedby="result"
      on.click={play.open_valley(play.level.id + 1)}
    >
      "Next valley"<Icon name={icons.arrow_right}/>
    </button>
  </section>
}

pub view Notice() {
  <div class="notice" role="status">
    if play.advice is some(hint) {
      <p>{hint.in_words()}</p>
    } else if play.is_at_rest and play.game.stranded_rock() is some(rock) {
      <p>"{mishap(rock)} Undo, or start over."</p>
    }
  </div>
}

fn mishap(rock: Int) -> Text {
  name = play.level.errands[rock].rock.name
  match play.game.standing(rock) {
    :sunk => "The {name} has gone into a lake."
    :ridged => "The {name} is in a ridge, and ridges never move."
    else => "The {name} has missed its meadow, and ice can't flow back."
  }
}
