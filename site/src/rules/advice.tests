import ./backing { Backing }
import ./drawing { Drawing, Stroke }
import ./helpers { at, line, square }
import ./plan
import ./samples { Sample }
import ./settings { Settings }

test "the samples need no advice" (sample: Sample) {
  timeline = plan.schedule(sample.drawing(), Settings {})
  expect overcooked(timeline, Heat {}) == [] and count_hidden(timeline, Griddle.of(timeline)) == 0
}

test "a shade is overcooked once pouring it takes as long as the gap to the next" {
  // Each line takes 2 seconds and a lift takes 1.5, so 20 take 68.5 and 21 take 72. The gap is 70.
  for count in [20, 21] {
    strokes = List.filled(count, line(:golden, at(0, 0), at(100, 0)))
    timeline = plan.schedule(Drawing { strokes }, Settings { backing: :lace })
    expect overcooked(timeline, Heat {}) == if count == 21 { [Shade.golden] } else { [] }
  }
}

// Dots take 0.4 seconds and a lift takes 1.5, so the first of n is 1.9 n - 1.5 seconds early.
fn warned_of(shade: Shade, dots: Int, heat: Heat) -> List<Shade> {
  strokes = List.filled(dots, Stroke { shade, points: [at(0, 0)] })
  overcooked(plan.schedule(Drawing { strokes }, Settings { backing: :lace, heat }), heat)
}

test "each shade has its own limit, which follows the heat" {
  // These shades are 20 seconds apart, and dark may go 45 seconds past its 90.
  hot = Heat { pale_bar: 1, dark_bar: 3 }
  for (shade, most) in [(Shade.pale, 11), (:golden, 11), (:brown, 11), (:dark, 24)] {
    expect warned_of(shade, most, hot) == [] and warned_of(shade, most + 1, hot) == [shade]
    expect warned_of(shade, most + 1, Heat {}) == []
  }
}

test "darker batter is overcooked too, if it has to wait for a long pour of pale" {
  heat = Heat { pale_bar: 1, dark_bar: 2 }
  strokes = Shade.all.map(shade => line(shade, at(0, 0), at(10, 0)))
    + [Stroke { shade: :pale, points: square(50), is_filled: true }]
  timeline = plan.schedule(Drawing { strokes }, Settings { backing: :lace, pace: :careful, heat })
  expect overcooked(timeline, heat) == [:dark, :brown, :golden, :pale]
}

test "a stroke is hidden inside a darker patch, but not if it sticks out or is the same shade" {
  strokes = [
    Stroke { shade: :brown, points: square(20), is_filled: true },
    line(:golden, at(0, 0), at(10, 0)),
    line(:golden, at(0, 0), at(30, 0)),
    line(:brown, at(0, 5), at(10, 5)),
    line(:dark, at(0, 10), at(10, 10)),
  ]
  timeline = plan.schedule(Drawing { strokes }, Settings {})
  expect count_hidden(timeline, Griddle.of(timeline)) == 1
}

test "a backing that takes too long is warned of by its own shade" {
  // The backing takes 11.9 seconds, and these pans have 10 and 20 between their shades.
  drawing = Drawing { strokes: [line(:dark, at(0, -50), at(0, 50))] }
  for backing_shade in [Shade.pale, :golden, :brown] {
    warned = [2, 3].map(dark_bar => {
      heat = Heat { pale_bar: 1, dark_bar }
      overcooked(plan.schedule(drawing, Settings { backing: :round, backing_shade, heat }), heat)
    })

    expect warned[0] == [backing_shade] and warned[1] == []
  }
}

test "every stroke that's lighter than the backing is counted as hidden" {
  strokes = Shade.all.map(it => line(it, at(0, 12 * it.darkness), at(50, 12 * it.darkness)))
  for (backing_shade, hidden) in [(Shade.pale, 0), (:golden, 1), (:brown, 2)] {
    counts = [Backing.cutout, :round, :lace].map(backing => {
      timeline = plan.schedule(Drawing { strokes }, Settings { backing, backing_shade })
      count_hidden(timeline, Griddle.of(timeline))
    })

    expect counts == [hidden, hidden, 0]
  }
}
