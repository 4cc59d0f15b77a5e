// A plain model of the rules, for the tests to compare them with.
//
// It keeps the boulders by cell, and hands each block of ice down to the next cell with its load.
// It shares no code with the rules, and finds an arm by walking it and not by its reach's number.
import ./century { Climate }
import ./glacier { Boulder, Glacier }
import ./level { Level }
import ./valley { Outlet }

data Patch { outlet: Outlet, floor: Int, block: List<Int>? = none, ground: List<Int> = [] }

pub type Model {
  patches: List<Patch>,
  cirques: List<Int>,
  pub readonly snowfall: Int = 0,
  pub readonly melt: Int = 0,
}

pub fn Model.new(glacier: Glacier) -> Model {
  var patches = glacier.valley.cells.map(cell => Patch { outlet: cell.outlet, floor: cell.floor })
  for cell, is_icy in glacier.ice {
    if is_icy { patches[cell].block = some([]) }
  }

  for id, boulder in glacier.boulders {
    edit patch = patches[boulder.cell]
    if boulder.is_riding and edit patch.block is some(load) {
      load.push(id)
    } else {
      patch.ground.push(id)
    }
  }

  Model { patches, cirques: glacier.valley.cirques }
}

pub fn Model.ice(self) -> List<Bool> { @patches.map(patch => patch.block is not none) }

pub fn Model.boulders(self) -> List<Boulder> {
  var found = List<(Int, Boulder)>()
  for cell, patch in @patches {
    for id in patch.ground { found.push((id, Boulder { cell, is_riding: false })) }
    for id in patch.block else [] { found.push((id, Boulder { cell, is_riding: true })) }
  }

  found.sorted_by(it => it.0).map(it => it.1)
}

fn Patch.feeds(self, cell: Int) -> Bool {
  match @outlet {
    :onward(next) => next == cell
    :fork(left, right) => left == cell or right == cell
    :lake => false
  }
}

// An arm goes as far as its next fork, meeting or lake.
pub fn Model.height(self, entrance: Int) -> Int {
  var height = @patches[entrance].floor, cell = entrance
  while @patches[cell].outlet != :lake {
    if @patches[cell].ground.size > 1 { height += 10 * @patches[cell].ground.size }
    :onward(next) = @patches[cell].outlet else break
    if @patches.count(patch => patch.feeds(next)) > 1 { break }
    cell = next
  }

  height
}

pub fn Model.exit(self, cell: Int) -> Int {
  match @patches[cell].outlet {
    :onward(next) => next
    :fork(left, right) => if @height(left) <= @height(right) { left } else { right }
    :lake => panic("a lake has no exit")
  }
}

fn Model.push(edit self, cell: Int, take load: List<Int>) {
  if @patches[cell].outlet == :lake {
    @patches[cell].ground.append(load)
    @melt += 1
    return
  }

  exit = @exit(cell)
  if replace(edit @patches[cell].block, load) is some(displaced) {
    @push(exit, displaced)
  } else if @patches[cell].ground.size == 1 {
    pushed = replace(edit @patches[cell].ground, [])
    if edit @patches[exit].block is some(block) {
      block.append(pushed)
    } else {
      @patches[exit].ground.append(pushed)
    }
  }
}

// Going downhill, each cell is looked at before the ones that it feeds have melted.
fn Model.thaw(edit self) {
  for cell in 0..@patches.size {
    is_backed = match @patches[cell].outlet {
      :onward(next) => @patches[next].block is not none
      :fork(left, right) => @patches[left].block is not none or @patches[right].block is not none
      :lake => false
    }

    if not is_backed and @patches[cell].block.take() is some(load) {
      @patches[cell].ground.extend(load)
      @melt += 1
    }
  }
}

pub fn Model.pass(edit self, climate: Climate) {
  (snow, melt) = match climate {
    :snowy => (2, 0)
    :mild => (1, 1)
    :warm => (0, 2)
  }

  for _ in 0..melt { @thaw() }
  for _ in 0..snow {
    for cirque in copy @cirques {
      @push(cirque, [])
      @snowfall += 1
    }
  }
}

// The lettered rocks are the first boulders.
pub fn Model.is_won(self, meadows: [Int]) -> Bool {
  every rock, meadow in meadows {
    @patches[meadow].block is none and @patches[meadow].ground.has(rock)
  }
}

// Tries every century from every position, and never gives up on a rock, however lost it looks.
// With no limit, it goes on until it has seen all that the valley can become.
pub fn Model.fewest_centuries(self, meadows: [Int], limit: Int = Int.max_value()) -> Int? {
  var positions: List<Model> = [self], seen = Set<(List<Bool>, List<Boulder>)>(), centuries = 0
  while not positions.is_empty() {
    if positions.any(model => model.is_won(meadows)) { return centuries }
    if centuries == limit { break }
    var next = List<Model>()
    for model in positions {
      for climate in [Climate.snowy, :mild, :warm] {
        var later = model
        later.pass(climate)
        if seen.add((later.ice(), later.boulders())) { next.push(later) }
      }
    }

    positions = next
    centuries += 1
  }

  none
}

pub fn model_after(level: Level, climates: [Climate]) -> Model {
  var model = Model(Glacier(level.puzzle().start))
  for climate in climates { model.pass(climate) }
  model
}

pub fn wins_in(level: Level, climates: [Climate]) -> Bool {
  model_after(level, climates).is_won(level.meadows())
}
