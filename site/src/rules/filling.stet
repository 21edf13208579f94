// Fills a shape in one squeeze: once round its edge, and then back and forth across it. To get from
// one row to another the nozzle follows the edge, so it never leaves the shape.
import ./geometry { Bounds, Point }
import ./path { Path, first_corners_come_first, starts_by_tracing }

// Where a row meets the edge. `at` is a position in the edge's points.
data Crossing { point: Point, at: Int, is_downward: Bool }

// A stretch of a row that's inside the shape.
data Row { from: Crossing, to: Crossing }

// `radius` is half the width of the line of batter.
pub fn filled(outline: [Point], radius: Int) -> Path {
  require not outline.is_empty() and radius > 0
  claim starts_by_tracing(result.points, outline + [outline[0]])
  claim every corner in outline { result.points.has(corner) }

  // Neighboring rows overlap by a quarter of their width.
  corners = outline + across(outline, radius * 3 / 2)
  route = Path.through(corners)
  proof first_corners_come_first(route.points, corners, outline.size + 1)
  route
}

// The corners that close the outline, and then go over each row, taking the nearest one next.
fn across(outline: [Point], spacing: Int) -> List<Point> {
  claim result.first() == outline.first()

  edge = Path.through(outline + [outline[0]]).points
  var rows = rows_inside(edge, spacing), corners: List<Point> = [outline[0]], at = 0
  while rows.min_by(row => steps_to(row, at, edge.size)) is some(nearest) {
    row = copy nearest
    rows.retain(other => other != row)
    is_forward = steps_round(at, row.from.at, edge.size).abs() == steps_to(row, at, edge.size)
    (start, end) = if is_forward { (row.from, row.to) } else { (row.to, row.from) }
    corners += along(edge, at, start.at) + [start.point, end.point]
    at = end.at
  }

  corners
}

fn rows_inside(edge: [Point], spacing: Int) -> List<Row> {
  bounds = Bounds.of(edge)
  var rows = List<Row>(), y = bounds.top + spacing
  while y < bounds.bottom {
    // Counting windings, and not crossings, fills a shape that was circled twice.
    var winding = 0
    found = crossings(edge, y)
    for i in 1..found.size {
      winding += if found[i - 1].is_downward { 1 } else { -1 }
      if winding != 0 { rows.push(Row { from: found[i - 1], to: found[i] }) }
    }

    y += spacing
  }

  rows
}

// From left to right.
fn crossings(edge: [Point], y: Int) -> List<Crossing> {
  var found = List<Crossing>()
  for at in 1..edge.size {
    is_downward = edge[at - 1].y < y
    if is_downward != (edge[at].y < y) {
      found.push(Crossing { point: Point { x: edge[at].x, y }, at, is_downward })
    }
  }

  found.sorted_by(crossing => crossing.point.x)
}

// How far round the edge it is to the nearer end of a row.
fn steps_to(row: Row, at: Int, size: Int) -> Int {
  min(steps_round(at, row.from.at, size).abs(), steps_round(at, row.to.at, size).abs())
}

// The shorter way round a loop of `size` points, which is negative if it's backward.
fn steps_round(from: Int, to: Int, size: Int) -> Int {
  forward = (to - from).floor_mod(size)
  if forward <= size / 2 { forward } else { forward - size }
}

fn along(edge: [Point], from: Int, to: Int) -> List<Point> {
  steps = steps_round(from, to, edge.size)
  direction = if steps < 0 { -1 } else { 1 }
  List.filled_by(steps.abs() + 1, i => edge[(from + i * direction).floor_mod(edge.size)])
}
