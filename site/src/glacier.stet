// The rules of the ice and the boulders.
import ./valley { Valley }

// Each boulder in a ridge raises its route by this many meters.
pub const boulder_height = 10

// A boulder either rides on top of the ice or lies on the ground.
pub data Boulder { cell: Int, is_riding: Bool }

// How the ice and the boulders lie before the first century.
pub data Start { valley: Frozen<Valley>, ice: List<Bool>, boulders: List<Boulder> }
  where is_possible(valley, ice, boulders)

pub type Glacier {
  pub readonly valley: Frozen<Valley>,
  pub readonly ice: List<Bool>,
  pub readonly boulders: List<Boulder>,
  pub readonly first_ice: Int,
  pub readonly snowfall: Int = 0,
  pub readonly melt: Int = 0,
}
  claim is_possible(@valley, @ice, @boulders)
  // No boulder is lost. This is spelled out, so that it doesn't rest on the check that Start makes.
  claim every boulder in @boulders {
    0 <= boulder.cell < @valley.cells.size and (@ice[boulder.cell] or not boulder.is_riding)
  }
  // Every unit of ice is accounted for.
  claim @ice.count(is_icy => is_icy) == @first_ice + @snowfall - @melt

// No lake holds ice, every boulder is somewhere in the valley, and none rides on thin air.
fn is_possible(valley: Valley, ice: [Bool], boulders: [Boulder]) -> Bool {
  ice.size == valley.cells.size
    and every cell in 0..ice.size { not (ice[cell] and valley.is_lake(cell)) }
    and boulders.all(it => valley.has(it.cell) and (ice[it.cell] or not it.is_riding))
}

pub fn Glacier.new(start: Start) -> Glacier {
  claim result.ice == start.ice and result.boulders == start.boulders
  claim result.valley == start.valley and result.snowfall == 0 and result.melt == 0

  first_ice = start.ice.count(is_icy => is_icy)
  Glacier { valley: start.valley, ice: start.ice, boulders: start.boulders, first_ice }
}

// Whether two glaciers look the same, however much snow and melt it took to make each.
pub spec fn Glacier.is_like(self, other: Glacier) -> Bool {
  @valley == other.valley and @ice == other.ice and @boulders == other.boulders
}

pub fn Glacier.units(self) -> Int { @ice.count(is_icy => is_icy) }

pub fn Glacier.lying_in(self, cell: Int) -> Int {
  @boulders.count(boulder => boulder.cell == cell and not boulder.is_riding)
}

// What the claims mean by a ridge: a boulder that lies on land, with another lying in its cell.
// This and the next two share nothing with the code below, so that a slip there can't hide.
pub spec fn Glacier.is_piled(self, number: Int) -> Bool {
  boulder = @boulders[number]
  not boulder.is_riding
    and @valley.cells[boulder.cell].outlet is not :lake
    and any other in 0..@boulders.size { other != number and @boulders[other] == boulder }
}

pub spec fn Glacier.piled_along(self, reach: Int) -> Int {
  range_list(0, @boulders.size).count(number => {
    @valley.cells[@boulders[number].cell].reach == reach and @is_piled(number)
  })
}

// A route is as high as its floor, plus 10 m for each boulder in a ridge anywhere along its reach.
pub spec fn Glacier.height_by_rule(self, cell: Int) -> Int {
  @valley.cells[cell].floor + 10 * @piled_along(@valley.cells[cell].reach)
}

// Two or more boulders that lie together on land make a ridge, which is too heavy to push.
pub fn Glacier.is_in_ridge(self, boulder: Boulder) -> Bool {
  claim every number, it in @boulders { it != boulder or result == @is_piled(number) }

  not boulder.is_riding and not @valley.is_lake(boulder.cell) and @lying_in(boulder.cell) >= 2
}

// The height that ridges add to the route through a cell, wherever they lie along its reach.
pub fn Glacier.ridge_height(self, cell: Int) -> Int {
  claim result == 10 * @piled_along(@valley.cells[cell].reach)

  reach = @valley.cells[cell].reach
  boulder_height * @boulders.count(it => @valley.cells[it.cell].reach == reach and @is_in_ridge(it))
}

pub fn Glacier.route_height(self, cell: Int) -> Int {
  claim result == @height_by_rule(cell)

  @valley.cells[cell].floor + @ridge_height(cell)
}

// The cell that ice enters when it leaves this one.
pub fn Glacier.next_cell(self, cell: Int) -> Int {
  proved require @valley.has(cell) and not @valley.is_lake(cell)
  claim cell < result < @ice.size and @valley.exits(cell).has(result)

  // No other way out is lower.
  claim every exit in @valley.exits(cell) { @height_by_rule(result) <= @height_by_rule(exit) }

  match @valley.cells[cell].outlet {
    :onward(next) => next
    :fork(left, right) => if @route_height(right) < @route_height(left) { right } else { left }
    :lake => panic("nothing leaves a lake")
  }
}

// However the ridges lie, two routes can only be level if their floors differ by whole boulders.
pub proof fn never_level(glacier: Glacier, left: Int, right: Int) {
  require glacier.valley.has(left) and glacier.valley.has(right)
  require (glacier.valley.cells[left].floor - glacier.valley.cells[right].floor) % 10 != 0
  claim glacier.height_by_rule(left) != glacier.height_by_rule(right)
}

// The way that new snow pushes the ice: from a cirque, down to the first bare cell.
pub fn Glacier.course(self, cirque: Int) -> List<Int> {
  proved require @valley.has(cirque)
  claim result.size > 0 and result[0] == cirque
  claim every cell in result { @valley.has(cell) }
  claim every i in 0..result.size - 1 { @ice[result[i]] and result[i + 1] == @next_cell(result[i]) }
  claim not @ice[result[result.size - 1]]

  var cells: List<Int> = [cirque], cell = cirque
  while @ice[cell] {
    invariant cells.size > 0 and cells[0] == cirque and cells[cells.size - 1] == cell

    cell = @next_cell(cell)
    cells.push(cell)
  }

  cells
}

// Adds a unit of snow to a cirque, which moves all the ice on its course down by one cell.
pub fn Glacier.add_snow(edit self, cirque: Int) {
  proved require @valley.has(cirque)
  spec before = old self
  spec route = before.course(cirque)
  spec end = route[route.size - 1]
  claim @valley == before.valley and @first_ice == before.first_ice

  // The ice gains the cell at the end of its course, unless that's a lake, where the unit melts.
  claim @snowfall == before.snowfall + 1
  claim @melt == before.melt + (if @valley.is_lake(end) { 1 } else { 0 })
  claim every cell in 0..@ice.size {
    @ice[cell] == (before.ice[cell] or (cell == end and not @valley.is_lake(end)))
  }

  // A boulder goes one cell on if that ice carries or pushes it, and is otherwise left alone.
  claim @boulders.size == before.boulders.size
  claim every i, boulder in before.boulders {
    if boulder.is_riding and route.has(boulder.cell) {
      @boulders[i].cell == before.next_cell(boulder.cell)
        and @boulders[i].is_riding == not @valley.is_lake(@boulders[i].cell)
    } else if boulder.cell == end and @ice[end] and not before.is_piled(i) {
      @boulders[i].cell == before.next_cell(end)
        and @boulders[i].is_riding == before.ice[@boulders[i].cell]
    } else {
      @boulders[i] == boulder
    }
  }

  // Whatever the course, a boulder only moves downhill, and only with ice behind it.
  claim every i, boulder in before.boulders {
    @boulders[i] == boulder or (@boulders[i].cell > boulder.cell and @ice[boulder.cell])
  }

  claim every i, boulder in before.boulders { @valley.flows_to(boulder.cell, @boulders[i].cell) }
  claim every cell in 0..@ice.size { @ice[cell] or not before.ice[cell] }

  course = @course(cirque)
  front = course[course.size - 1]
  @boulders = @boulders.map(boulder => @shifted(boulder, course, front))
  @snowfall += 1
  if @valley.is_lake(front) { @melt += 1 } else { @ice[front] = true }
}

// Where a boulder ends up when the ice on `course` moves into `front`.
fn Glacier.shifted(self, boulder: Boulder, course: [Int], front: Int) -> Boulder {
  proved require @valley.has(boulder.cell)

  if @valley.is_lake(boulder.cell) { return boulder }
  if boulder.is_riding and course.has(boulder.cell) {
    cell = @next_cell(boulder.cell)
    return Boulder { cell, is_riding: not @valley.is_lake(cell) }
  }

  if boulder.cell == front and not @is_in_ridge(boulder) {
    // Where two valleys meet, a boulder can be pushed onto the other one's ice.
    cell = @next_cell(front)
    return Boulder { cell, is_riding: @ice[cell] }
  }

  boulder
}

// A snout is the end of a tongue of ice.
pub fn Glacier.is_snout(self, cell: Int) -> Bool {
  proved require @valley.has(cell)
  claim result == (@ice[cell] and every exit in @valley.exits(cell) { not @ice[exit] })

  @ice[cell] and match @valley.cells[cell].outlet {
    :onward(next) => not @ice[next]
    :fork(left, right) => not @ice[left] and not @ice[right]
    :lake => true
  }
}

// Melts a unit from the end of every tongue, and sets down the boulders that rode there.
pub fn Glacier.melt_snouts(edit self) {
  spec before = old self
  claim @valley == before.valley and @first_ice == before.first_ice
  claim @snowfall == before.snowfall and @melt >= before.melt
  claim every cell in 0..@ice.size {
    @ice[cell] == (before.ice[cell] and not before.is_snout(cell))
  }

  claim @boulders.size == before.boulders.size
  claim every i, boulder in before.boulders {
    @boulders[i].cell == boulder.cell
      and @boulders[i].is_riding == (boulder.is_riding and @ice[boulder.cell])
  }

  is_snout = List.filled_by(@ice.size, cell => @is_snout(cell))
  for cell in 0..is_snout.size {
    if is_snout[cell] {
      @ice[cell] = false
      @melt += 1
    }
  }

  @boulders = @boulders.map(it => Boulder { ..it, is_riding: it.is_riding and @ice[it.cell] })
}
