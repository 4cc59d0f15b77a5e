// A chart says where on the map each part of a level's valley is.
import ./landform { map_breadth, map_length }
import ./level { Level }
import ./point { Point, distance, point }
import ./valley { Valley }

// Two neighboring cells, with the upstream one first.
pub data Segment { from: Int, to: Int }

pub data Chart {
  seed: Int,
  // An upright chart flows down the screen and not across it, to suit a phone.
  is_upright: Bool,
  width: F64,
  height: F64,
  valley: Valley,
  segments: List<Segment>,
  centers: List<Point>,
  // The direction of the flow through each cell.
  headings: List<Point>,
}

pub fn Chart.new(level: Level, is_upright: Bool) -> Chart {
  valley = level.landform.valley()
  var segments = List<Segment>()
  for from in 0..valley.cells.size {
    for to in valley.exits(from) { segments.push(Segment { from, to }) }
  }

  centers = level.landform.centers().map(center => {
    across = if level.is_mirrored { map_breadth - center.y } else { center.y }
    if is_upright { point(across, center.x) } else { point(center.x, across) }
  })

  (width, height) = if is_upright { (map_breadth, map_length) } else { (map_length, map_breadth) }
  headings = List.filled_by(centers.size, cell => heading_at(cell, segments, centers))
  Chart { seed: level.id, is_upright, width, height, valley, segments, centers, headings }
}

fn heading_at(cell: Int, segments: [Segment], centers: [Point]) -> Point {
  var sum = point(0.0, 0.0)
  for segment in segments {
    if segment.from == cell or segment.to == cell {
      sum = sum + (centers[segment.to] - centers[segment.from])
    }
  }

  sum.normalize_or_zero()
}

// The point that's a share of the way along a segment, on a curve that joins the next segment
// smoothly.
pub fn Chart.along(self, segment: Segment, share: F64) -> Point {
  (from, to) = (@centers[segment.from], @centers[segment.to])
  pull = distance(from, to) / 3.0
  (leaving, arriving) = (from + @headings[segment.from] * pull, to - @headings[segment.to] * pull)
  middle = leaving.mix(arriving, share)
  from.mix(leaving, share).mix(middle, share).mix(middle.mix(arriving.mix(to, share), share), share)
}

pub fn Chart.heading_along(self, segment: Segment, share: F64) -> Point {
  (@along(segment, share + 0.01) - @along(segment, share - 0.01)).normalize_or_zero()
}

// Evenly spread points on a segment, including both of its ends.
pub fn Chart.trace(self, segment: Segment, pieces: Int) -> List<Point> {
  List.filled_by(pieces + 1, piece => @along(segment, F64(piece) / F64(pieces)))
}

pub fn Chart.lakes(self) -> List<Int> {
  @segments.filter(segment => @valley.is_lake(segment.to)).map(segment => segment.to)
}

// How far down the map a point is, from 0 at the high end to 1 at the low one.
pub fn Chart.descent(self, at: Point) -> F64 {
  ((if @is_upright { at.y } else { at.x }) / map_length).clamp(0.0, 1.0)
}
