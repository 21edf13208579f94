import ./helpers { at, line }
import ./pour { Source }

test "strokes are poured darkest first, and a bridge comes last" {
  strokes = [
    line(:pale, at(0, 0), at(50, 0)),
    line(:dark, at(0, 0), at(0, 50)),
    line(:golden, at(0, 0), at(-50, 0)),
    line(:dark, at(0, 100), at(50, 100)),
  ]
  timeline = schedule(Drawing { strokes }, Settings { backing: :lace })
  expected: List<(Source, Int)> = [
    (:stroke(1), 0),
    (:stroke(3), 2500),
    (:stroke(2), 142_500),
    (:stroke(0), 210_000),
    (:bridge, 212_500),
  ]

  // Each line takes a second. Dark cooks for 270 seconds, golden for 130 and pale for 60.
  expect timeline.steps.map(step => (step.pour.source, step.start)) == expected
  expect timeline.flip_at == 273_500
}

test "the same stroke drawn twice is poured twice" {
  stroke = line(:brown, at(0, 0), at(10, 0))
  expect schedule(Drawing { strokes: [stroke, stroke] }, Settings { backing: :lace }).steps.size
    == 2
}

expect schedule(Drawing {}, Settings {}).steps.is_empty()
