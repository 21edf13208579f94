import ./helpers { at, line, scribbles, square }

test "a line is mirrored, and is as wide as the bottle's" {
  pour = Pour.of_stroke(0, line(:brown, at(10, 5), at(12, 5)), 5)
  expect pour.path.points == [at(-10, 5), at(-11, 5), at(-12, 5)]
  expect pour.radius == 25 and pour.shade == :brown
}

test "only a patch is filled in" (is_filled: Bool) {
  pour = Pour.of_stroke(0, Stroke { shade: :dark, points: square(20), is_filled }, 4)
  expect pour.path.points.any(point => point.distance(at(0, 0)) <= 20.0) == is_filled
  expect pour.is_fill == is_filled
}

test "a line takes as much batter as was drawn, and ends where the pen did" (seed: u32) {
  for stroke in scribbles(seed) {
    path = Pour.of_stroke(0, Stroke { ..stroke, is_filled: false }, 4).path
    drawn = geometry.length_of(stroke.points)
    expect path.length().is_near(drawn, 0.01 * drawn)
    expect path.points.last() == stroke.points.last()?.mirrored()
  }
}
