import ./drawing { Drawing }
import ./helpers { at, line }
import ./plan
import ./settings { Settings }
import ./strip

// The dark line is poured from 0 to 2.5 seconds, the golden from 142 to 142.5, and the flip is at
// 272.5.
fn two_lines() -> Timeline {
  strokes = [line(:dark, at(40, -62), at(40, 63)), line(:golden, at(40, 0), at(65, 0))]
  plan.schedule(Drawing { strokes }, Settings { backing: :lace })
}

// The guide was on time until `from`, and next looks at the clock at `to`.
fn woken(timeline: Timeline, from: Int, to: Int, is_strip: Bool = false) -> Run {
  Run.on_time(timeline, from).after(to - from, timeline, is_strip)
}

test "a long pour can be called a second late, and a short one until it ends" {
  expect [(-1, 1000), (-1, 1001), (3000, 142_499), (3000, 142_500)].map(
    ((from, to)) => woken(two_lines(), from, to)
  )
    == [
      Run { time: 1000, called: 1 },
      Run { time: 1001, called: 0, phase: :missed },
      Run { time: 142_499, called: 2 },
      Run { time: 142_500, called: 1, phase: :missed },
    ]
}

test "the back is timed from the plan's flip, unless that's called over a second late" {
  expect [273_500, 273_501].map(to => woken(two_lines(), 150_000, to)) == [
    Run { time: 273_500, called: 3 },
    Run { time: 272_500, called: 3, delays: [Delay { call: 2, lost: 1001 }] },
  ]
}

test "a strip's flip can be 15 seconds late, and no more" {
  timeline = strip.schedule()
  expect [15_000, 15_001].map(
    late => woken(timeline, 280_000, timeline.flip_at + late, is_strip: true).phase
  ) == [:under_way, :spoiled]
}

test "a sleep through a count-in misses the same pour again" {
  timeline = two_lines()
  counting_in = woken(timeline, 15_000, 195_000).carried_on(timeline)
  expect counting_in.after(9000, timeline, false)
    == Run { time: 146_000, called: 1, phase: :missed, delays: [Delay { call: 1, lost: 58_000 }] }
}

test "the real times have all that was lost to a pour that's missed twice, and to a late flip" {
  timeline = two_lines()
  var run = woken(timeline, 15_000, 195_000).carried_on(timeline)
  run = run.after(9000, timeline, false).carried_on(timeline)
  run = run.after(5000, timeline, false).after(140_500, timeline, false)
  real = timeline.delayed(run.delays)
  expect real.steps.map(step => (step.start, step.end)) == [(0, 2500), (209_000, 209_500)]
  expect real.flip_at == 349_500
}
