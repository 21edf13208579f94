// Finds the strokes that the eraser touches. It goes by the paper, since that's what the cook sees.
import ./drawing { Stroke, pencil_width }
import ./geometry { Point, millimeter }
import ./path { Path }
import ./pour { LineWidth }

// How far the eraser may miss the edge of a line's batter by.
const slack = 2 * millimeter

// `miss` is how far a spot is from the stroke's line, which for a patch is its edge.
data Touch { position: Int, darkness: Int, miss: F64, is_inked: Bool }

// The positions of the strokes that a sweep of the eraser takes.
pub fn strokes_along(strokes: [Stroke], width: LineWidth, from: Point, to: Point) -> List<Int> {
  reach = F64(width * millimeter / 2 + slack)
  var found = List<Int>()
  for spot in Path.through([from, to]).points {
    if stroke_at(strokes, reach, spot) is some(position) and not found.has(position) {
      found.push(position)
    }
  }

  found
}

// A line on a patch is hard to hit, so a darker one that's only just missed can beat the patch.
fn stroke_at(strokes: [Stroke], reach: F64, spot: Point) -> Int? {
  touches = List.filled_by(strokes.size, position => Touch.of(position, strokes[position], spot))
  top = touches.filter(it => it.is_inked).min_by(it => (-it.darkness, it.miss))
  rivals = touches.filter(it => it.miss <= reach and it.darkness > (top?.darkness else -1))
  nearest = rivals.min_by(it => (it.miss, -it.darkness)) else return top?.position
  if top is some(shown) and shown.miss <= nearest.miss { shown.position } else { nearest.position }
}

fn Touch.of(position: Int, stroke: Stroke, spot: Point) -> Touch {
  points = stroke.points
  var miss = spot.distance(points[0]), winding = 0
  for i in 1..points.size + (if stroke.is_filled { 1 } else { 0 }) {
    (from, to) = (points[i - 1], points[i % points.size])
    miss = min(miss, distance_to_segment(spot, from, to))
    winding += crossing(spot, from, to)
  }

  is_inked = miss <= F64(pencil_width / 2) or (stroke.is_filled and winding != 0)
  Touch { position, darkness: stroke.shade.darkness, miss, is_inked }
}

fn distance_to_segment(spot: Point, from: Point, to: Point) -> F64 {
  (across, down) = (F64(to.x - from.x), F64(to.y - from.y))
  (x, y) = (F64(spot.x - from.x), F64(spot.y - from.y))
  along = ((x * across + y * down) / max(across * across + down * down, 1.0)).clamp(0.0, 1.0)
  (x - along * across).hypot(y - along * down)
}

// It's 1 if the segment goes down past the right of the spot, and -1 if it goes up past it.
fn crossing(spot: Point, from: Point, to: Point) -> Int {
  side = (to.x - from.x) * (spot.y - from.y) - (to.y - from.y) * (spot.x - from.x)
  if from.y <= spot.y < to.y and side > 0 { return 1 }
  if to.y <= spot.y < from.y and side < 0 { -1 } else { 0 }
}
