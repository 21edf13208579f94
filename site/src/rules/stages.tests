import ./drawing { Drawing }
import ./helpers { at, line }
import ./plan
import ./samples { Sample }
import ./settings { Settings }

fn two_shades() -> Timeline {
  strokes = [
    line(:pale, at(0, 0), at(50, 0)),
    line(:dark, at(0, 0), at(0, 50)),
    line(:dark, at(0, 100), at(50, 100)),
  ]
  plan.schedule(Drawing { strokes }, Settings { backing: :lace })
}

test "pours are told in batches, with the waits between them" {
  expect of(two_shades()).map(stage => (stage.job.title(), stage.start, stage.first, stage.count))
    == [
      ("Pour the dark strokes", 0, 0, 2),
      ("Wait", 3500, 2, 0),
      ("Pour the pale strokes", 210_000, 2, 1),
      ("Bridge the gaps", 212_500, 3, 1),
      ("Wait", 213_500, 4, 0),
      ("Flip!", 273_500, 4, 0),
    ]
}

test "a stage begins on the dot" {
  stages = of(two_shades())
  expect [-1, 0, 3499, 3500, 273_499, 273_500, 999_999].map(
    time => position_at(stages, time) else -1
  ) == [-1, 0, 0, 1, 4, 5, 5]
}

test "the nozzle waits at the start of a line, and then runs along it" {
  timeline = two_shades()
  expect [0, 999, 1000, 3500].map(time => step_at(timeline, time)) == [0, 0, 1, 2]
  expect [1000, 2500, 3000, 3499].map(time => nozzle(timeline.steps[1], time))
    == [at(0, 100), at(0, 100), at(-25, 100), at(-50, 100)]
}

test "the stages leave out no time and no pour" (sample: Sample, settings: Settings) {
  timeline = plan.schedule(sample.drawing(), settings)
  var time = 0, poured = 0
  for stage in of(timeline) {
    expect stage.start == time and stage.first == poured
    (time, poured) = (stage.end, poured + stage.count)
  }

  expect time == timeline.flip_at and poured == timeline.steps.size
}
