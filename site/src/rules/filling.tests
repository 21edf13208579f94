import math { pi, tau }
import ./helpers { at, distance_to_line, goes_round, scribbles, square }

fn is_covered(path: Path, radius: Int, spot: Point) -> Bool {
  path.points.any(point => point.squared_distance(spot) <= radius * radius)
}

test "a U is filled, and the gap between its arms is left bare" {
  u = [
    at(-30, -30), at(-10, -30), at(-10, 10), at(10, 10),
    at(10, -30), at(30, -30), at(30, 30), at(-30, 30),
  ]
  path = filled(u, 15)
  for x in -35..=35 {
    for y in -35..=35 {
      is_near_u = x.abs() <= 31 and y.abs() <= 31 and not (x.abs() < 9 and y < 9)
      is_in_u = x.abs() <= 30 and y.abs() <= 30 and not (x.abs() < 10 and y < 10)
      if is_in_u { expect is_covered(path, 15, at(x, y)) }
      if not is_near_u { expect not is_covered(path, 15, at(x, y)) }
    }
  }
}

test "a shape that's circled twice is still filled" {
  expect is_covered(filled(square(20) + square(21), 20), 20, at(0, 0))
}

test "a square takes its edge, its rows and the turns between them" {
  // The edge is 240 mm. Rows are 15 mm apart, so there are three of 60 mm, each 15 mm further down.
  expect filled(square(30), 100).length().is_near(2400.0 + 3.0 * (600.0 + 150.0), 60.0)
}

test "the middle of any triangle is covered" (a: Point, b: Point, c: Point) {
  middle = Point { x: (a.x + b.x + c.x) / 3, y: (a.y + b.y + c.y) / 3 }
  expect is_covered(filled([a, b, c], 40), 40, middle)
}

test "any shape is covered all over, however it crosses itself" (seed: u32, is_narrow: Bool) {
  (outline, radius) = (scribbles(seed)[0].points, if is_narrow { 15 } else { 70 })
  (path, bounds) = (filled(outline, radius), Bounds.of(outline))
  for x in bounds.left..=bounds.right by 37 {
    for y in bounds.top..=bounds.bottom by 13 {
      spot = Point { x, y }
      if goes_round(outline + [outline[0]], spot) { expect is_covered(path, radius, spot) }
    }
  }
}

test "away from its edge, the nozzle stays inside a shape and passes no place twice" (seed: u32) {
  outline = scribbles(seed)[0].points
  edge = outline + [outline[0]]
  inner = filled(outline, 20).points.filter(dab => distance_to_line(dab, edge) > 12.0)
  expect inner.all(dab => goes_round(edge, dab)) and Set.of(inner).size == inner.size
}

test "a disk takes its edge once, its area in rows, and half its edge again for the turns" {
  disk = List.filled_by(60, i => {
    angle = tau * F64(i) / 60.0
    Point.on_paper(500.0 * angle.sin(), -500.0 * angle.cos())
  })

  (edge, rows) = (tau * 500.0, pi * 500.0 * 500.0 / 30.0)
  expect filled(disk, 20).length().is_near(1.5 * edge + rows, 0.1 * edge)
}
