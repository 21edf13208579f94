// Places on the pan. A length is a whole number of tenths of a millimeter, so that the rules about
// touching and covering are exact. The middle of the pan is at 0, 0, and y points at the cook.
import json { Json }

pub const millimeter = 10
pub const pan_radius = 130 * millimeter

// The paper is smaller than the pan, which leaves room for the batter to spread.
pub const paper_radius = 110 * millimeter

pub type Coordinate = Int where -paper_radius <= it <= paper_radius

pub data Point is Json { x: Coordinate, y: Coordinate }

// The point of the paper that's nearest to a place, which may be anywhere.
pub fn Point.on_paper(x: F64, y: F64) -> Point {
  scale = min(1.0, F64(paper_radius) / max(x.hypot(y), 1.0))
  Point { x: coordinate(x * scale), y: coordinate(y * scale) }
}

fn coordinate(length: F64) -> Coordinate {
  length.round().to_int_clamped(-paper_radius, paper_radius)
}

// A pancake is turned over from left to right, so it has to be poured the other way round.
pub fn Point.mirrored(self) -> Point { Point { x: -@x, y: @y } }

pub fn Point.squared_distance(self, other: Point) -> Int {
  (@x - other.x) * (@x - other.x) + (@y - other.y) * (@y - other.y)
}

pub fn Point.distance(self, other: Point) -> F64 { F64(@squared_distance(other)).sqrt() }

// The position of the nearest of the points.
pub fn Point.nearest_in(self, points: [Point]) -> Int {
  var found = 0, least = Int.max_value()
  for i, point in points {
    squared = @squared_distance(point)
    if squared < least { (found, least) = (i, squared) }
  }

  found
}

// The length of the line that goes through the points in order.
pub fn length_of(points: [Point]) -> F64 {
  var length = 0.0
  for i in 1..points.size { length += points[i - 1].distance(points[i]) }
  length
}

// The smallest upright rectangle round some points.
pub data Bounds { left: Int, top: Int, right: Int, bottom: Int }

pub fn Bounds.of(points: [Point]) -> Bounds {
  require not points.is_empty()

  var bounds = Bounds {
    left: points[0].x,
    top: points[0].y,
    right: points[0].x,
    bottom: points[0].y,
  }

  for point in points {
    (bounds.left, bounds.right) = (min(bounds.left, point.x), max(bounds.right, point.x))
    (bounds.top, bounds.bottom) = (min(bounds.top, point.y), max(bounds.bottom, point.y))
  }

  bounds
}

pub fn Bounds.distance_to(self, point: Point) -> F64 {
  across = point.x - Int(point.x).clamp(@left, @right)
  down = point.y - Int(point.y).clamp(@top, @bottom)
  F64(across * across + down * down).sqrt()
}

expect Point.on_paper(30.4, -70.6) == Point { x: 30, y: -71 }
expect Point.on_paper(3000.0, 4000.0) == Point { x: 660, y: 880 }
expect length_of([Point { x: 0, y: 0 }, Point { x: 30, y: 40 }, Point { x: 30, y: 0 }]) == 90.0
