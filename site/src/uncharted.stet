// Makes up the valleys that lie beyond the campaign.
//
// It scatters some boulders, explores what the centuries could do with them, and puts the meadows
// where they come to rest in a good future. So every valley can be solved, and its par is exact.
import random { Rng }
import ./atlas { landforms }
import ./glacier { Glacier }
import ./landform { Landform }
import ./level { Errand, Level, start_in }
import ./rocks { Rock }
import ./solver { Explorer, Future }

const lettered_rocks = 3
const lowest_par = 6
const highest_par = 9
const drafts_to_compare = 4

const moods = ["Silent", "Windy", "Hidden", "Far", "Lonely", "Bright", "Stony", "Lost", "Echoing"]
const places = ["Glen", "Corries", "Uplands", "Fells", "Hollows", "Heights", "Wilds"]

// A valley's number is its seed, so it's the same for everyone.
pub fn uncharted_level(id: Int) -> Level {
  var rng = random.new(id), drafts = List<Draft>()
  landform = landforms[id % landforms.size]
  while drafts.size < drafts_to_compare {
    if draft_in(landform, edit rng) is some(draft) { drafts.push(draft) }
  }

  best = drafts.max_by(draft => draft.interest) else panic("there are no drafts")
  kinds = rng.sample(Rock.all, lettered_rocks)
  Level {
    id,
    title: "The {moods[id % moods.size]} {places[id % places.size]}",
    lesson: "Nobody has charted this valley, but there is a way to deliver all three rocks.",
    landform,
    is_mirrored: rng.chance(0.5),
    ice: best.ice,
    errands: List.filled_by(lettered_rocks, rock => {
      Errand { rock: kinds[rock], cell: best.cells[rock], meadow: best.meadows[rock] }
    }),
    rubble: best.cells[lettered_rocks..],
    par: best.par,
  }
}

data Draft { ice: List<Int>, cells: List<Int>, meadows: List<Int>, par: Int, interest: Int }

fn draft_in(landform: Landform, edit rng: Rng) -> Draft? {
  valley = landform.valley()
  ice = valley.cirques.map(_ => if valley.cirques.size == 1 {
    6 + rng.below(3)
  } else {
    3 + rng.below(3)
  })

  cells = scatter_boulders(Glacier(start_in(landform, ice, [])), edit rng)
  futures = fair_endings(Glacier(start_in(landform, ice, cells)))
  best = try futures.max_by(interest_of)
  Draft {
    ice,
    cells,
    meadows: resting_places(best.glacier),
    par: best.climates.size,
    interest: interest_of(best),
  }
}

// Four boulders start on the ice, and one on the ground.
fn scatter_boulders(glacier: Glacier, edit rng: Rng) -> List<Int> {
  land =
    List.filled_by(glacier.ice.size, cell => cell).filter(cell => not glacier.valley.is_lake(cell))
  var cells = rng.sample(land.filter(cell => glacier.ice[cell]), 4)
  cells.append(rng.sample(land.filter(cell => not glacier.ice[cell]), 1))
  rng.shuffle(edit cells)
  cells
}

fn resting_places(glacier: Glacier) -> List<Int> {
  glacier.boulders[..lettered_rocks].map(it => it.cell)
}

// The soonest future for each way of leaving the lettered rocks, if it would make a fair puzzle.
fn fair_endings(start: Glacier) -> List<Future> {
  var explorer = Explorer(start), reached = Set<List<Int>>(), endings = List<Future>()
  while explorer.next() is some(future) {
    cells = resting_places(future.glacier)
    if cells.any(cell => start.valley.is_lake(cell)) { continue }
    if future.climates.size < highest_par { explorer.look_beyond(future) }
    if cells.any(cell => future.glacier.ice[cell]) or not reached.add(cells) { continue }
    if future.climates.size >= lowest_par and are_fresh_meadows(cells, start) {
      endings.push(future)
    }
  }

  endings
}

// Each meadow has a cell to itself, which starts with neither ice nor a boulder.
fn are_fresh_meadows(cells: [Int], start: Glacier) -> Bool {
  Set.of(cells).size == cells.size
    and cells.all(cell => not start.ice[cell] and start.lying_in(cell) == 0)
}

// A puzzle is better for spreading its rocks over the valley, and for changes of climate.
fn interest_of(future: Future) -> Int {
  reaches =
    Set.of(resting_places(future.glacier).map(cell => future.glacier.valley.cells[cell].reach))
  var changes = 0
  for i in 1..future.climates.size {
    if future.climates[i] != future.climates[i - 1] { changes += 1 }
  }

  3 * reaches.size + changes
}
