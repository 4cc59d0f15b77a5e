import json
import random
import test_tabs { css }
import ./campaign { levels }
import ./journal { Bookmark }
import ./model { model_after }
import ./playing { open_game, tally_in }
import ./session { Move, Session, make_in }

with test_tabs

// Chance alone would seldom win, so now and then it plays a slow win or a quick one.
fn random_moves(seed: Int) -> List<Move> {
  (snowy, mild, warm) = (Move.century(:snowy), Move.century(:mild), Move.century(:warm))
  phrases: List<List<Move>> = [
    [snowy],
    [mild],
    [warm],
    [:undo],
    [:undo, :undo],
    [:redo],
    [:start_over],
    [:reload],
    [:start_over, warm, warm, snowy, snowy, snowy],
    [:start_over, snowy, snowy, warm],
  ]
  var rng = random.new(seed)
  List.filled_by(24, _ => rng.below(phrases.size)).flat_map(choice => phrases[choice])
}

test "random keys and reloads leave the page and its saves where a model has them" {
  set_time_limit(120s)
  tab = open_game()
  var session = Session {}, is_won = false, best: Int? = none
  for move in random_moves(each(0..6)) {
    make_in(tab, move)
    session.make(move, is_won)
    model = model_after(levels[0], session.climates)
    used = session.climates.size
    is_won = model.is_won([16])
    if is_won { best = min(used, best else used) }

    units = model.ice().count(is_icy => is_icy)
    expect tally_in(tab) == "{used} used, par 3"
    expect tab.texts(css(".ledger dd")) == ["6", "+{model.snowfall}", "−{model.melt}", "{units}"]
    expect tab.count(css(".rocks .delivered")) == Int(is_won)
    expect tab.is_disabled("Undo") == session.behind.is_empty()
    expect tab.is_disabled("Redo") == session.ahead.is_empty()
    saved = json.decode<Bookmark>(tab.stored(:local, "glacier.bookmark") else "\{}")
    expect saved.valley == 1 and saved.climates == session.climates
    expect tab.stored(:local, "glacier.records") == best.map(it => "\{\"best\":[[1,{it}]]}")
  }

  expect best is not none
}
