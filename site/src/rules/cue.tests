import ./drawing { Drawing }
import ./helpers { line }
import ./plan
import ./samples { Sample }
import ./settings { Settings }

// The dark lines are poured from 0 to 1 and from 2.5 to 3.5 seconds, and the flip is at 273.5.
fn cue_at(time: Int) -> Cue {
  corner = helpers.at(0, 0)
  strokes = [line(:dark, corner, helpers.at(50, 0)), line(:dark, corner, helpers.at(0, 50))]
  timeline = plan.schedule(Drawing { strokes }, Settings { backing: :lace })
  at(timeline, stages.of(timeline), time)
}

test "the guide counts in, counts the pours, counts down, and times the back" {
  said = [-5000, 0, 1000, 3500, 273_499, 273_500, 318_499, 318_500].map(time => {
    "{cue_at(time).headline} {cue_at(time).figure}"
  })

  expect said == [
    "Get ready 0:05",
    "Pour the dark strokes 1 of 2",
    "Pour the dark strokes 2 of 2",
    "Wait 4:30",
    "Wait 0:01",
    "Flip! 0:45",
    "Flip! 0:01",
    "Done 0:00",
  ]
}

test "a countdown wakes just as its figure changes" {
  expect [3500, 3700, 273_499].map(time => cue_at(time).lasts) == [1000, 800, 1]
}

test "three pips come before the first pour, and before the flip" {
  expect [-3001, -3000, -1, 0, 1000, 270_500, 273_500].map(time => cue_at(time).signal)
    == [:silence, :countdown(3), :countdown(1), :pour(0), :silence, :countdown(3), :flip]
}

test "following the cues, every pour is called once and in order" (
  sample: Sample,
  settings: Settings,
) {
  timeline = plan.schedule(sample.drawing(), settings)
  all_stages = stages.of(timeline)
  var time = -lead_in, last = Signal.silence, called = List<Int>()
  while last != :done {
    cue = at(timeline, all_stages, time)
    if cue.signal != last and cue.signal is :pour(step) { called.push(step) }
    (last, time) = (cue.signal, time + max(cue.lasts, 200))
  }

  expect called == List.filled_by(timeline.steps.size, step => step)
}
