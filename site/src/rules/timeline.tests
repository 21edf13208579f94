import ./helpers { at, line }

fn order(length: Int, cook_seconds: Int) -> Order {
  pour = Pour.of_stroke(0, line(:dark, at(0, 0), at(length, 0)), 4)
  Order { pour, cook_time: cook_seconds * second }
}

fn times(timeline: Timeline) -> List<(Int, Int)> {
  timeline.steps.map(step => (step.start, step.end))
}

test "a wait makes up the difference between two cooking times" {
  timeline = Timeline.of([order(100, 90), order(50, 90), order(100, 30)], :steady)
  expect times(timeline) == [(0, 2000), (3500, 4500), (62_500, 64_500)]
  expect timeline.flip_at == 94_500
}

test "a slow pour pushes the earlier ones back, and leaves no wait" {
  timeline = Timeline.of([order(30, 31), order(90, 30)], :careful)
  expect times(timeline) == [(0, 1000), (2500, 5500)]
  expect timeline.flip_at == 35_500
}

test "a dot takes a moment, and filling in is quick" {
  flood = Order { pour: Pour { ..order(70, 1).pour, is_fill: true }, cook_time: second }
  expect times(Timeline.of([order(0, 1), flood], :steady)) == [(0, 400), (1900, 2600)]
}

expect Timeline.of([], :quick).flip_at == 0
