// Places on the map. It's measured in units of its own, whatever the size of the screen.
import vectors { Vec2 }

pub type Point = Vec2<F64>

pub fn point(x: F64, y: F64) -> Point { Point { x, y } }

pub fn distance(a: Point, b: Point) -> F64 { (a - b).length() }

// The distance to the nearest of some points.
pub fn nearest(at: Point, others: [Point]) -> F64 {
  var least = F64.infinity()
  for other in others { least = min(least, distance(at, other)) }
  least
}

// The point at a distance from the origin, in a direction that's given in radians.
pub fn polar(angle: F64, radius: F64) -> Point { point(angle.cos(), angle.sin()) * radius }

// Goes smoothly from 0 to 1 as the value goes from `low` to `high`.
pub fn ramp(value: F64, low: F64, high: F64) -> F64 {
  share = ((value - low) / (high - low)).clamp(0.0, 1.0)
  share * share * (3.0 - 2.0 * share)
}

// A number from 0 to 1 that looks random, but is always the same for the same two numbers.
pub fn scatter(a: Int, b: Int) -> F64 {
  ((F64(a) * 127.1 + F64(b) * 311.7 + 1.3).sin() * 43758.5453).floor_mod(1.0)
}
