// The route that the bottle's nozzle takes during one squeeze.
import ./geometry { Point, millimeter }

const longest_step = millimeter

// A round dab of batter lands at each point. They're so close that the dabs make one unbroken line.
pub type Path { pub readonly points: List<Point> }
  claim not @points.is_empty()
  claim every i in 1..@points.size { is_one_step(@points[i - 1], @points[i]) }

spec fn is_one_step(from: Point, to: Point) -> Bool {
  (to.x - from.x).abs() <= longest_step and (to.y - from.y).abs() <= longest_step
}

// Goes straight from each corner to the next.
pub fn Path.through(corners: [Point]) -> Path {
  require not corners.is_empty()
  claim every corner in corners { result.points.has(corner) }

  var path = Path { points: [corners[0]] }
  for corner in corners { path.line_to(corner) }
  path
}

fn Path.line_to(edit self, to: Point) {
  claim @points.has(to)
  claim every point in old @points { @points.has(point) }

  from = copy @points[@points.size - 1]
  steps = max((to.x - from.x).abs(), (to.y - from.y).abs()).ceil_div(longest_step)
  for done in 0..steps {
    invariant @points.last() == between(from, to, done, steps)

    proof steps_are_short(to.x - from.x, done, steps)
    proof steps_are_short(to.y - from.y, done, steps)
    @points.push(between(from, to, done + 1, steps))
  }
}

fn between(from: Point, to: Point, step: Int, steps: Int) -> Point {
  if step == 0 { return from }
  Point {
    x: from.x + share(to.x - from.x, step, steps),
    y: from.y + share(to.y - from.y, step, steps),
  }
}

fn share(length: Int, step: Int, steps: Int) -> Int { (length * step).floor_div(steps) }

proof fn steps_are_short(length: Int, step: Int, steps: Int) {
  require 0 <= step < steps and length.abs() <= steps * longest_step
  claim ((length * (step + 1)).floor_div(steps) - (length * step).floor_div(steps)).abs()
    <= longest_step
}

pub fn Path.length(self) -> F64 { geometry.length_of(@points) }
