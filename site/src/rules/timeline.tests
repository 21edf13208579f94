import ./drawing { Drawing }
import ./helpers { at, line, scribbles }
import ./plan
import ./settings { Settings }

fn order(length: Int, cook_seconds: Int) -> Order {
  pour = Pour.of_stroke(0, line(:dark, at(0, 0), at(length, 0)), 4)
  Order { pour, cook_time: cook_seconds * second }
}

fn times(timeline: Timeline) -> List<(Int, Int)> {
  timeline.steps.map(step => (step.start, step.end))
}

test "a wait makes up the difference between two cooking times" {
  timeline = Timeline.of([order(100, 90), order(50, 90), order(100, 30)], :steady)
  expect times(timeline) == [(0, 2000), (3500, 4500), (62_500, 64_500)]
  expect timeline.flip_at == 94_500
}

test "a slow pour pushes the earlier ones back, and leaves no wait" {
  timeline = Timeline.of([order(30, 31), order(90, 30)], :careful)
  expect times(timeline) == [(0, 1000), (2500, 5500)]
  expect timeline.flip_at == 35_500
}

test "a dot takes a moment, and filling in is quick" {
  flood = Order { pour: Pour { ..order(70, 1).pour, is_fill: true }, cook_time: second }
  expect times(Timeline.of([order(0, 1), flood], :steady)) == [(0, 400), (1900, 2600)]
}

expect Timeline.of([], :quick).flip_at == 0

// Two dark lines of 2.5 seconds, and two golden ones of half a second.
fn retimed_after(begun: [(Int, Int)], lag: Size) -> (List<(Int, Int)>, Int) {
  strokes = [
    line(:dark, at(40, -62), at(40, 63)),
    line(:dark, at(-62, 0), at(63, 0)),
    line(:golden, at(40, 30), at(65, 30)),
    line(:golden, at(40, -30), at(65, -30)),
  ]
  timeline = plan.schedule(Drawing { strokes }, Settings { backing: :lace })
    .retimed(begun.map(((start, end)) => Span { start, end }), lag, Heat {})
  (times(timeline)[begun.size..].list(), timeline.flip_at)
}

test "the rest of the pours are timed back from the earliest flip, each longer by the lag" {
  begun = [(0, 5500), (7000, 10_500), (146_000, 150_500), (152_000, 154_000)]
  expect retimed_after(begun[..1], 3000)
    == ([(7000, 12_500), (144_000, 147_500), (149_000, 152_500)], 282_500)
  expect retimed_after(begun[..2], 1000) == ([(146_000, 147_500), (149_000, 150_500)], 280_500)
  expect retimed_after(begun[..3], 3000) == ([(152_000, 155_500)], 285_500)
  expect retimed_after(begun, 1500) == ([], 284_000)
}

test "a quick lighter pour doesn't bring the flip forward on a darker one" {
  begun = [(0, 2500), (4000, 6500), (144_000, 144_400)]
  expect retimed_after(begun, 0) == ([(146_000, 146_500)], 276_500)
}

test "a cook who keeps exactly to a plan is left with that plan" (
  seed: u32,
  settings: Settings,
  begun: u8,
) {
  set_time_limit(120s)
  planned = plan.schedule(Drawing { strokes: scribbles(seed) }, settings)
  spans = planned.steps[..Int(begun) % (planned.steps.size + 1)].map(step => Span {
    start: step.start,
    end: step.end,
  })

  expect planned.retimed(spans, 0, settings.heat) == planned
}
