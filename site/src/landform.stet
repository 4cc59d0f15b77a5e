// A landform describes a valley by its reaches. Both its cells and its map are made from that.
import ./glacier { boulder_height }
import ./point { Point, point }
import ./valley { Cell, Outlet, Valley }

pub const map_length = 1080.0
pub const map_breadth = 680.0

// A reach runs in a curve from its first cell to its last, and `bend` is how far it bows to the
// right. It feeds one later reach, or two at a fork. If it feeds none, its last cell is a lake.
pub data Reach {
  name: Text,
  cells: Int,
  from: Point,
  to: Point,
  bend: F64,
  floor: Int,
  feeds: List<Int>,
} where cells >= 2 and bend != 0.0 and feeds.size <= 2

pub fn Reach.new(
  name: Str,
  cells: Int,
  from: (F64, F64),
  to: (F64, F64),
  bend: F64,
  floor: Int = 0,
  feeds: [Int] = [],
) -> Reach {
  Reach { name, cells, from: point(from.0, from.1), to: point(to.0, to.1), bend, floor, feeds }
}

// The atlas is made of constants, so a landform that breaks these rules stops the build.
pub data Landform { reaches: List<Reach> }
  where has_whole_arms(reaches) and has_uneven_forks(reaches)

// A ridge counts along its own reach, so a reach has to go on until a fork, a meeting or a lake.
pub fn has_whole_arms(reaches: [Reach]) -> Bool {
  reaches.all(reach => {
    reach.feeds.size != 1 or reaches.count(other => other.feeds.has(reach.feeds[0])) > 1
  })
}

// With floors like these, no ridges can leave the two arms of a fork level.
pub fn has_uneven_forks(reaches: [Reach]) -> Bool {
  reaches.all(reach => match reach.feeds {
    [left, right] => (reaches[left].floor - reaches[right].floor) % boulder_height != 0
    else => true
  })
}

// Cells are numbered down each reach in turn.
pub fn Landform.first_cell(self, reach: Int) -> Int { @reaches[..reach].sum(it => it.cells) }

pub fn Landform.valley(self) -> Valley {
  var cells = List<Cell>(), cirques = List<Int>()
  for number, reach in @reaches {
    if not @reaches.any(other => other.feeds.has(number)) { cirques.push(cells.size) }
    for step in 1..=reach.cells {
      outlet = if step < reach.cells { Outlet.onward(cells.size + 1) } else { @outlet_of(reach) }
      cells.push(Cell { outlet, reach: number, floor: reach.floor })
    }
  }

  Valley { cells, cirques }
}

fn Landform.outlet_of(self, reach: Reach) -> Outlet {
  match reach.feeds {
    [next] => :onward(@first_cell(next))
    [left, right] => :fork(@first_cell(left), @first_cell(right))
    else => :lake
  }
}

// The middle of each cell.
pub fn Landform.centers(self) -> List<Point> {
  @reaches.flat_map(reach => List.filled_by(reach.cells, step => reach.center_of(step)))
}

// A reach is an arc of a circle, which keeps its cells evenly spaced however much it bends.
fn Reach.center_of(self, step: Int) -> Point {
  half_chord = (@to - @from) * 0.5
  half_angle = 2.0 * @bend.atan2(half_chord.length())
  angle = half_angle * (2.0 * F64(step) / F64(@cells - 1) - 1.0)
  along = half_chord * (1.0 + angle.sin() / half_angle.sin())
  aside = half_chord.perpendicular() * ((angle.cos() - half_angle.cos()) / half_angle.sin())
  @from + along + aside
}
