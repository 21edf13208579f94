// The route that the bottle's nozzle takes during one squeeze.
import ./geometry { Point, millimeter }

const longest_step = millimeter

// A round dab of batter lands at each point. They're so close that the dabs make one unbroken line.
pub type Path { pub readonly points: List<Point> }
  claim not @points.is_empty()
  claim every i in 1..@points.size { is_one_step(@points[i - 1], @points[i]) }

spec fn is_one_step(from: Point, to: Point) -> Bool {
  (to.x - from.x).abs() <= longest_step and (to.y - from.y).abs() <= longest_step
}

// The dabs go straight from each corner to the next, once and in order, and nowhere else.
pub spec fn traces(dabs: [Point], corners: [Point]) -> Bool {
  if corners.size <= 1 { return dabs == corners }
  (from, to) = (corners[corners.size - 2], corners[corners.size - 1])
  turn = dabs.size - 1 - fewest_steps(from, to)
  turn >= 0
    and traces(dabs[..turn + 1], corners[..corners.size - 1])
    and is_straight(dabs[turn..], from, to)
}

spec fn fewest_steps(from: Point, to: Point) -> Int {
  max((to.x - from.x).abs(), (to.y - from.y).abs()).ceil_div(longest_step)
}

// The dabs are evenly spaced along the line, to within a tenth of a millimeter each way.
spec fn is_straight(dabs: [Point], from: Point, to: Point) -> Bool {
  steps = dabs.size - 1
  dabs.first() == from
    and dabs.last() == to
    and every i in 1..dabs.size { is_part_way(dabs[i], from, to, i, steps) }
}

spec fn is_part_way(dab: Point, from: Point, to: Point, step: Int, steps: Int) -> Bool {
  ((dab.x - from.x) * steps - (to.x - from.x) * step).abs() < steps
    and ((dab.y - from.y) * steps - (to.y - from.y) * step).abs() < steps
}

// The dabs trace the corners before they go anywhere else.
pub spec fn starts_by_tracing(dabs: [Point], corners: [Point]) -> Bool {
  any count in 0..=dabs.size { traces(dabs[..count], corners) }
}

pub proof fn first_corners_come_first(dabs: [Point], corners: [Point], count: Int) {
  require traces(dabs, corners) and 1 <= count <= corners.size
  claim starts_by_tracing(dabs, corners[..count])

  if count < corners.size {
    turn = dabs.size - 1 - fewest_steps(corners[corners.size - 2], corners[corners.size - 1])
    first_corners_come_first(dabs[..turn + 1], corners[..corners.size - 1], count)
  }
}

pub fn Path.through(corners: [Point]) -> Path {
  require not corners.is_empty()
  claim traces(result.points, corners)
  claim every corner in corners { result.points.has(corner) }

  var path = Path { points: [corners[0]] }
  for i in 1..corners.size {
    // The path so far traces the corners before this one.
    invariant traces(path.points, corners[..i])

    path.line_to(corners[i])
  }

  path
}

fn Path.line_to(edit self, to: Point) {
  spec turn = old @points.size - 1
  claim @points.size == turn + 1 + fewest_steps((old @points)[turn], to)
  claim @points[..turn + 1] == old @points and is_straight(@points[turn..], (old @points)[turn], to)
  claim @points.has(to)
  claim every point in old @points { @points.has(point) }

  from = copy @points[@points.size - 1]
  steps = max((to.x - from.x).abs(), (to.y - from.y).abs()).ceil_div(longest_step)
  for done in 0..steps {
    invariant @points.size == turn + 1 + done and @points[..turn + 1] == old @points
    invariant @points.last() == between(from, to, done, steps)
    invariant every i in 1..=done { is_part_way(@points[turn + i], from, to, i, steps) }

    proof steps_are_short(to.x - from.x, done, steps)
    proof steps_are_short(to.y - from.y, done, steps)
    @points.push(between(from, to, done + 1, steps))
  }
}

fn between(from: Point, to: Point, step: Int, steps: Int) -> Point {
  claim if 0 < step <= steps { is_part_way(result, from, to, step, steps) }

  if step == 0 { return from }
  Point {
    x: from.x + share(to.x - from.x, step, steps),
    y: from.y + share(to.y - from.y, step, steps),
  }
}

fn share(length: Int, step: Int, steps: Int) -> Int { (length * step).floor_div(steps) }

proof fn steps_are_short(length: Int, step: Int, steps: Int) {
  require 0 <= step < steps and length.abs() <= steps * longest_step
  claim ((length * (step + 1)).floor_div(steps) - (length * step).floor_div(steps)).abs()
    <= longest_step
}

pub fn Path.length(self) -> F64 { geometry.length_of(@points) }
