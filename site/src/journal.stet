// What's kept from one visit to the next.
import json { Json }
import ./century { Climate }

// The fewest centuries in which each valley has been solved, by the valley's id.
pub data Records { best: Map<Int, Int> = Map() }
Records is Json

pub fn Records.add(edit self, valley: Int, centuries: Int) {
  claim @best.get(valley) == some(min(centuries, old @best.get(valley) else centuries))

  // A record is never lost, and never gets worse.
  claim every other, best in old @best { @best.get(other) is some(now) and now <= best }

  // No other valley is given a record that it hasn't earned.
  claim every other, best in @best { other == valley or (old @best).get(other) == some(best) }

  @best[valley] = min(centuries, @best.get(valley) else centuries)
}

pub fn Records.first_unsolved(self, from: Int) -> Int {
  claim result >= from and not @best.has(result)
  claim every passed in from..result { @best.has(passed) }

  var valley = from
  while @best.has(valley) { valley += 1 }
  valley
}

// The game that was last on the screen.
pub data Bookmark { valley: Int = 1, climates: List<Climate> = [] }
Bookmark is Json
