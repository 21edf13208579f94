import ./geometry { Point, millimeter }
import ./path { Path }
import ./timeline { Timeline }

// How far the eraser may miss the edge of a line by.
const slack = 2 * millimeter

// The positions in the drawing of the strokes that show along a sweep of the eraser. It goes by
// the timeline, which has the patches filled in and the strokes that show first.
pub fn strokes_along(timeline: Timeline, from: Point, to: Point) -> List<Int> {
  var found = List<Int>()
  for point in Path.through([from.mirrored(), to.mirrored()]).points {
    if stroke_at(timeline, point) is some(position) and not found.has(position) {
      found.push(position)
    }
  }

  found
}

fn stroke_at(timeline: Timeline, spot: Point) -> Int? {
  for step in timeline.steps {
    :stroke(position) = step.pour.source else continue
    reach = step.pour.radius + slack
    if step.pour.path.points.any(point => point.squared_distance(spot) <= reach * reach) {
      return position
    }
  }

  none
}
