import random
import ./drawing { Stroke }
import ./geometry { Point, millimeter }
import ./shade { Shade }

// The tests give places in millimeters.
pub fn at(x: Int, y: Int) -> Point { Point { x: x * millimeter, y: y * millimeter } }

pub fn line(shade: Shade, from: Point, to: Point) -> Stroke { Stroke { shade, points: [from, to] } }

pub fn square(half_side: Int) -> List<Point> {
  (low, high) = (-half_side, half_side)
  [at(low, low), at(high, low), at(high, high), at(low, high), at(low, low)]
}

// One to eight strokes of one to twelve points, anywhere on the paper. Generated points would
// mostly huddle in its middle, and make few crossings and few loose parts.
pub fn scribbles(seed: u32) -> List<Stroke> {
  var rng = random.new(seed), strokes = List<Stroke>()
  for _ in 0..=rng.below(8) {
    var x = 1800.0 * (rng.float() - 0.5), y = 1800.0 * (rng.float() - 0.5)
    var points: List<Point> = [Point.on_paper(x, y)]
    stride = 50.0 + 900.0 * rng.float()
    for _ in 0..rng.below(12) {
      (x, y) = (x + stride * (rng.float() - 0.5), y + stride * (rng.float() - 0.5))
      points.push(Point.on_paper(x, y))
    }

    strokes.push(Stroke { shade: Shade.all[rng.below(4)], points, is_filled: rng.below(3) == 0 })
  }

  strokes
}

// How far a spot is from the line through some corners.
pub fn distance_to_line(spot: Point, corners: [Point]) -> F64 {
  var least = spot.distance(corners[0])
  for i in 1..corners.size {
    (from, to) = (corners[i - 1], corners[i])
    (across, down) = (F64(to.x - from.x), F64(to.y - from.y))
    (x, y) = (F64(spot.x - from.x), F64(spot.y - from.y))
    along = ((x * across + y * down) / max(across * across + down * down, 1.0)).clamp(0.0, 1.0)
    least = min(least, (x - along * across).hypot(y - along * down))
  }

  least
}

// Whether a closed outline winds round a spot, which is how the paper fills a patch.
pub fn goes_round(outline: [Point], spot: Point) -> Bool {
  var turned = 0.0
  for i in 1..outline.size {
    (ax, ay) = (outline[i - 1].x - spot.x, outline[i - 1].y - spot.y)
    (bx, by) = (outline[i].x - spot.x, outline[i].y - spot.y)
    turned += F64(ax * by - ay * bx).atan2(F64(ax * bx + ay * by))
  }

  turned.abs() > 3.0
}
