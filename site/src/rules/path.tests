test "a long line is cut into even steps" {
  path = Path.through([Point { x: 0, y: 0 }, Point { x: 40, y: -8 }])
  expect path.points.map(point => (point.x, point.y))
    == [(0, 0), (10, -2), (20, -4), (30, -6), (40, -8)]
}

test "a tap is a single dab, however often it's repeated" {
  spot = Point { x: 5, y: 7 }
  expect Path.through([spot, spot, spot]).points == [spot]
}

test "a path never strays from the straight line" (from: Point, to: Point) {
  for point in Path.through([from, to]).points {
    expect from.distance(point) + point.distance(to) < from.distance(to) + 2.0
  }
}
