import ./drawing { Stroke }
import ./geometry { Point, millimeter }
import ./shade { Shade }

// The tests give places in millimeters.
pub fn at(x: Int, y: Int) -> Point { Point { x: x * millimeter, y: y * millimeter } }

pub fn line(shade: Shade, from: Point, to: Point) -> Stroke { Stroke { shade, points: [from, to] } }

pub fn square(half_side: Int) -> List<Point> {
  (low, high) = (-half_side, half_side)
  [at(low, low), at(high, low), at(high, high), at(low, high), at(low, low)]
}
