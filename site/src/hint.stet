// Advice for a player who's stuck.
import ./century { Climate, after_centuries, after_century }
import ./game { Game }
import ./glacier { Glacier }
import ./solver { solve }

// Either the next century on a shortest way to win, or the number of the one that lost the game.
pub type Hint = choose(climate: Climate, remaining: Int) | change(century: Int)

// Whether the game could still be won when just so many of its centuries had been played.
spec fn had_chance(game: Game, played: Int) -> Bool {
  0 <= played <= game.climates.size
    and after_centuries(Glacier(game.puzzle.start), game.climates[..played]) is some(then)
    and game.puzzle.can_be_won_from(then)
}

// There's no hint for a game that's already won.
pub fn hint_for(game: Game) -> Hint? {
  claim (result is none) == game.puzzle.is_won_in(game.glacier)

  // The century that it names begins a win of that length, and there's none shorter.
  claim if result is some(:choose(climate, remaining)) {
    any run: List<Climate> {
      game.puzzle.is_won_by(game.glacier, run)
        and run.size == remaining
        and run.first() == some(climate)
    }
      and every run: List<Climate> {
        run.size >= remaining or not game.puzzle.is_won_by(game.glacier, run)
      }
  }

  // Only a lost game has a century to change, and a win was possible before it but not after.
  claim if result is some(:change(century)) {
    not game.puzzle.can_be_won_from(game.glacier)
      and 0 <= century <= game.climates.size
      and not had_chance(game, century)
      and (century == 0 or had_chance(game, century - 1))
  }

  prove game.puzzle.is_won_by(game.glacier, []) == game.puzzle.is_won_in(game.glacier)
  climates = solve(game.puzzle, game.glacier) else return :change(losing_century(game))
  :choose(try climates.first(), climates.size)
}

// A game that's lost stays lost, so the point where it went wrong can be found by halving.
fn losing_century(game: Game) -> Int {
  claim 0 <= result <= game.climates.size + 1
  claim not had_chance(game, result)
  claim result == 0 or had_chance(game, result - 1)

  var replay = Game(game.puzzle)
  var past: List<Glacier> = [replay.glacier]
  for played, climate in game.climates {
    invariant replay.puzzle == game.puzzle and replay.climates == game.climates[..played]
    invariant past.size == played + 1
    invariant every i, then in past {
      after_centuries(Glacier(game.puzzle.start), game.climates[..i]) == some(then)
    }

    replay.choose(climate)
    past.push(replay.glacier)
  }

  // This is `partition_point` written out, since the prover can't follow a search inside that.
  var low = 0, high = past.size
  while low < high {
    invariant 0 <= low <= high <= past.size

    // The game could be won just before `low`, and can't at `high`.
    invariant low == 0 or had_chance(game, low - 1)
    invariant not had_chance(game, high)

    middle = (low + high) / 2
    if solve(game.puzzle, past[middle]) is none { high = middle } else { low = middle + 1 }
  }

  low
}

// Whatever a run makes of a game after a century, that century and the run make of it before. So a
// game that's lost stays lost, and only one century can be the one that lost it.
pub proof fn losing_is_final(before: Glacier, climate: Climate, after: Glacier, run: [Climate]) {
  require after_century(before, climate) == some(after)
  claim after_centuries(before, [climate] + run) == after_centuries(after, run)

  if not run.is_empty() { losing_is_final(before, climate, after, run[..run.size - 1]) }
}

pub fn Hint.in_words(self) -> Text {
  match self {
    :choose(climate, 1) => "A {climate.name} century will finish it."
    :choose(climate, remaining) =>
      "Try a {climate.name} century. From here it takes {remaining} in all."
    :change(century) => "There's no way from here. Change century {century}."
  }
}
