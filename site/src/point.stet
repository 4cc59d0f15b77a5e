// Places on the map. It's measured in units of its own, whatever the size of the screen.
pub data Point { x: F64, y: F64 }

pub fn point(x: F64, y: F64) -> Point { Point { x, y } }

pub fn Point.plus(self, other: Point) -> Point { point(@x + other.x, @y + other.y) }

pub fn Point.minus(self, other: Point) -> Point { point(@x - other.x, @y - other.y) }

pub fn Point.times(self, factor: F64) -> Point { point(@x * factor, @y * factor) }

pub fn Point.length(self) -> F64 { (@x * @x + @y * @y).sqrt() }

pub fn Point.distance(self, other: Point) -> F64 { @minus(other).length() }

pub fn Point.unit(self) -> Point { @times(1.0 / @length()) }

// A quarter turn clockwise, as it's seen on the screen.
pub fn Point.turned(self) -> Point { point(-@y, @x) }

// The point that's this share of the way to another.
pub fn Point.toward(self, other: Point, share: F64) -> Point {
  @plus(other.minus(self).times(share))
}
