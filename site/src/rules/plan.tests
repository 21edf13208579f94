import codec
import sha256
import ./backing { Backing }
import ./helpers { at, line, scribbles }
import ./pour { Source }
import ./samples { Sample }
import ./timeline { Pace }

test "strokes are poured darkest first, and a bridge comes last" {
  strokes = [
    line(:pale, at(0, 0), at(50, 0)),
    line(:dark, at(0, 0), at(0, 50)),
    line(:golden, at(0, 0), at(-50, 0)),
    line(:dark, at(0, 100), at(50, 100)),
  ]
  timeline = schedule(Drawing { strokes }, Settings { backing: :lace })
  expected: List<(Source, Int)> = [
    (:stroke(1), 0),
    (:stroke(3), 2500),
    (:stroke(2), 142_500),
    (:stroke(0), 210_000),
    (:bridge, 212_500),
  ]

  // Each line takes a second. Dark cooks for 270 seconds, golden for 130 and pale for 60.
  expect timeline.steps.map(step => (step.pour.source, step.start)) == expected
  expect timeline.flip_at == 273_500
}

test "the same stroke drawn twice is poured twice" {
  stroke = line(:brown, at(0, 0), at(10, 0))
  expect schedule(Drawing { strokes: [stroke, stroke] }, Settings { backing: :lace }).steps.size
    == 2
}

test "a pour takes its length at the cook's pace, and a patch or a backing half that" (
  seed: u32,
  settings: Settings,
) {
  strokes = scribbles(seed)
  tenths_a_second = match settings.pace {
    :careful => 300.0
    :steady => 500.0
    :quick => 800.0
  }

  steps = schedule(Drawing { strokes }, settings).steps
  expect steps[0].start == 0
  for step in steps {
    is_flooded = if step.pour.source is :stroke(position) {
      strokes[position].is_filled
    } else {
      step.pour.source == :backing
    }

    seconds = step.pour.path.length() / tenths_a_second / (if is_flooded { 2.0 } else { 1.0 })
    expect F64(step.end - step.start).is_near(1000.0 * max(seconds, 0.4), 1.0)
  }
}

expect schedule(Drawing {}, Settings {}).steps.is_empty()

// Stands for every pour, dab and time of some plans, at each pace.
fn fingerprint(drawings: [Drawing], backing: Backing) -> Text {
  var told = ""
  for drawing in drawings {
    for pace in Pace.all {
      timeline = schedule(drawing, Settings { backing, pace })
      for step in timeline.steps {
        told.add("{step.start} {step.end} {step.pour.shade.name} {step.pour.radius}")
        for dab in step.pour.path.points { told.add(" {dab.x},{dab.y}") }
      }

      told.add("flip {timeline.flip_at}")
    }
  }

  codec.hex(sha256.sha256(told)[..6])
}

// These were recorded before a backing had a choice of shade.
test "by default, the samples and some scribbles have the plans that they always had" {
  set_time_limit(120s)
  drawings = Sample.all.map(sample => sample.drawing())
    + List.filled_by(12, seed => Drawing { strokes: scribbles(u32(seed)) })
  expect Backing.all.map(backing => fingerprint(drawings, backing))
    == ["7f283e293a27", "dc18e7246f54", "7473715e27c1"]
}
