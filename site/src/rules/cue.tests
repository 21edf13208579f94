import ./drawing { Drawing, Stroke }
import ./heat { Heat }
import ./helpers { line, scribbles }
import ./plan
import ./run { lead_in }
import ./samples { Sample }
import ./settings { Settings }
import ./shade { Shade }
import ./strip
import ./timeline { Span }

// The dark lines are poured from 0 to 1 and from 2.5 to 3.5 seconds, and the flip is at 273.5.
fn cue_at(time: Int) -> Cue {
  corner = helpers.at(0, 0)
  strokes = [line(:dark, corner, helpers.at(50, 0)), line(:dark, corner, helpers.at(0, 50))]
  timeline = plan.schedule(Drawing { strokes }, Settings { backing: :lace })
  at(timeline, time)
}

test "the guide counts in, counts the pours, counts down, and times the back" {
  said = [-5000, 0, 1000, 3500, 273_499, 273_500, 318_499, 318_500].map(time => {
    "{cue_at(time).headline} {cue_at(time).figure}"
  })

  expect said == [
    "Get ready 0:05",
    "Pour the dark strokes 1 of 2",
    "Pour the dark strokes 2 of 2",
    "Wait 4:30",
    "Wait 0:01",
    "Flip! 0:45",
    "Flip! 0:01",
    "Done 0:00",
  ]
}

test "a countdown wakes just as its figure changes" {
  expect [3500, 3700, 273_499].map(time => cue_at(time).lasts) == [1000, 800, 1]
}

test "three pips come before the first pour, and before the flip" {
  expect [-3001, -3000, -1, 0, 1000, 270_500, 273_500].map(time => cue_at(time).signal)
    == [:silence, :countdown(3), :countdown(1), :pour(0), :silence, :countdown(3), :flip]
}

// The cue at each new signal, for a guide whose every sleep is `late` milliseconds too long.
fn calls(timeline: Timeline, late: Int) -> List<Cue> {
  var time = -lead_in, last = Signal.silence, heard = List<Cue>()
  while last != :done {
    cue = at(timeline, time)
    if cue.signal != last and cue.signal is :pour(_) | :flip { heard.push(cue) }
    (last, time) = (cue.signal, time + cue.lasts + late)
  }

  heard
}

fn is_called_in_order(timeline: Timeline, late: Int) -> Bool {
  calls(timeline, late).map(cue => cue.signal)
    == List.filled_by(timeline.steps.size, step => Signal.pour(step)) + [:flip]
}

test "following the cues, every pour is called once and in order" (
  sample: Sample,
  settings: Settings,
) {
  expect is_called_in_order(plan.schedule(sample.drawing(), settings), 175)
}

test "so is every pour of any drawing, whether the guide wakes on time or late" (
  seed: u32,
  settings: Settings,
  is_late: Bool,
) {
  set_time_limit(120s)
  timeline = plan.schedule(Drawing { strokes: scribbles(seed) }, settings)
  expect is_called_in_order(timeline, if is_late { 333 } else { 0 })
}

test "each kind of pour has its own words, and is counted within its batch" {
  strokes = [
    line(:pale, helpers.at(-80, 0), helpers.at(-80, 20)),
    Stroke { shade: :dark, points: helpers.square(10), is_filled: true },
    line(:brown, helpers.at(0, 0), helpers.at(0, 20)),
    line(:dark, helpers.at(0, 0), helpers.at(20, 0)),
  ]
  said = calls(plan.schedule(Drawing { strokes }, Settings {}), 0)
    .map(cue => { "{cue.headline}, {cue.figure}. {cue.hint} {cue.next}" })

  expect said == [
    "Pour the dark strokes, 1 of 2. Go round the edge, and then fill it in. Next: wait, then pour the brown strokes",
    "Pour the dark strokes, 2 of 2. Follow the ring. Next: wait, then pour the brown strokes",
    "Pour the brown strokes, 1 of 1. Follow the ring. Next: wait, then pour the pale strokes",
    "Pour the pale strokes, 1 of 1. Follow the ring. Next: flood the backing",
    "Flood the backing, 1 of 2. Squeeze hard, and go right over your lines. Next: bridge the gaps",
    "Flood the backing, 2 of 2. Squeeze hard, and go right over your lines. Next: bridge the gaps",
    "Bridge the gaps, 1 of 1. Squeeze hard, and overlap both sides. Next: wait, then flip!",
    "Flip!, 0:45. Turn it over in one go, and let the back cook. ",
  ]
}

test "a pour keeps its number when a quick cook leaves a wait before it" {
  corner = helpers.at(0, 0)
  strokes = [Shade.dark, :golden, :golden].map(shade => line(shade, corner, helpers.at(100, 0)))
  begun = [Span { start: 0, end: 2000 }, Span { start: 136_500, end: 137_000 }]
  timeline =
    plan.schedule(Drawing { strokes }, Settings { backing: :lace }).retimed(begun, 0, Heat {})
  expect [136_500, 137_000, 140_000].map(time => at(timeline, time).figure)
    == ["1 of 2", "0:03", "2 of 2"]
}

// What the guide says just after each pour, for a cook who takes the least time over every one.
fn said_after_quick_pours(planned: Timeline) -> List<Text> {
  var begun = List<Span>(), timeline = planned
  List.filled_by(planned.steps.size, i => {
    start = timeline.steps[i].start
    begun.push(Span { start, end: start + 400 })
    timeline = planned.retimed(begun, 0, Heat {})
    cue = at(timeline, start + 400)
    "{cue.headline}. {cue.hint}"
  })
}

const wait = "Wait. Leave it to brown."
const get_ready = "Get ready. Hold the bottle over the ring."

test "a quick cook gets ready between pours of one shade, even for a backing or a bridge" {
  strokes = [
    line(:golden, helpers.at(-60, 0), helpers.at(-60, 50)),
    line(:pale, helpers.at(60, 0), helpers.at(60, 50)),
    line(:dark, helpers.at(60, 0), helpers.at(80, 0)),
  ]

  // The pours are dark, golden, two backings, pale and a bridge.
  planned = plan.schedule(Drawing { strokes }, Settings { backing_shade: :golden })
  expect said_after_quick_pours(planned) == [wait, get_ready, get_ready, wait, get_ready, wait]
}

test "the guide still says Wait between the bars of a test strip" {
  timeline = strip.schedule()
  expect timeline.steps.all(step => at(timeline, step.end).headline == "Wait")
}
