// The shape of a valley, which never changes during a game.
//
// A valley is a network of cells, each with room for one unit of ice. Cells are numbered so that
// ice always flows to a higher number, and every route ends in a lake.

// Where ice goes when it leaves a cell.
pub type Outlet = onward(Int) | fork(Int, Int) | lake

// A reach is an unbranched stretch of valley, and all of its cells have the same floor, in meters.
pub data Cell { outlet: Outlet, reach: Int = 0, floor: Int = 0 }

// A cirque is a hollow at the head of the valley, where the snow gathers.
pub data Valley { cells: List<Cell>, cirques: List<Int> } where is_sound(cells, cirques)

fn is_sound(cells: [Cell], cirques: [Int]) -> Bool {
  every cell in 0..cells.size { drains(cells[cell].outlet, cell, cells.size) }
    and cirques.all(cirque => 0 <= cirque < cells.size)
}

fn drains(outlet: Outlet, cell: Int, size: Int) -> Bool {
  match outlet {
    :onward(next) => cell < next < size
    :fork(left, right) => cell < left < size and cell < right < size
    :lake => true
  }
}

pub fn Valley.has(self, cell: Int) -> Bool { 0 <= cell < @cells.size }

pub fn Valley.is_lake(self, cell: Int) -> Bool {
  claim result == (@cells[cell].outlet == :lake)

  @cells[cell].outlet is :lake
}

pub fn Valley.forks(self) -> List<Int> {
  claim every cell in result { @has(cell) and not @is_lake(cell) }
  claim every number, cell in @cells { result.has(number) == (cell.outlet is :fork(_, _)) }

  var forks = List<Int>()
  for number, cell in @cells {
    if cell.outlet is :fork(_, _) { forks.push(number) }
  }

  forks
}

// The cells that ice can enter straight from this one.
pub fn Valley.exits(self, cell: Int) -> List<Int> {
  claim if @cells[cell].outlet is :onward(next) { result == [next] }
  claim if @cells[cell].outlet is :fork(left, right) { result == [left, right] }
  claim result.is_empty() == (@cells[cell].outlet == :lake)

  match @cells[cell].outlet {
    :onward(next) => [next]
    :fork(left, right) => [left, right]
    :lake => []
  }
}

// Whether ice could ever get from one cell to the other, whichever way it turned at the forks.
pub fn Valley.leads_to(self, from: Int, to: Int) -> Bool {
  require @has(from)
  claim result == @flows_to(from, to)

  from == to or (from < to and @exits(from).any(exit => @leads_to(exit, to)))
}

// What the claims mean by downstream. A cell counts as downstream of itself.
pub spec fn Valley.flows_to(self, from: Int, to: Int) -> Bool {
  require @has(from)
  claim not result or (from <= to and @has(to))
  decreases @cells.size - from

  from == to or match @cells[from].outlet {
    :onward(next) => @flows_to(next, to)
    :fork(left, right) => @flows_to(left, to) or @flows_to(right, to)
    :lake => false
  }
}

pub proof fn flow_carries_on(valley: Valley, from: Int, through: Int, to: Int) {
  require valley.has(from) and valley.flows_to(from, through) and valley.flows_to(through, to)
  claim valley.flows_to(from, to)
}
