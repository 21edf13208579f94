import ./cue
import ./drawing { Drawing }
import ./helpers { at, line }
import ./plan
import ./settings { Settings }
import ./strip

const keeping_time = Mode.portrait(:keep_time)
const waiting = Mode.portrait(:wait_for_me)

// The dark line is poured from 0 to 2.5 seconds, the golden from 142 to 142.5, and the flip is at
// 272.5.
fn two_lines() -> Timeline {
  strokes = [line(:dark, at(40, -62), at(40, 63)), line(:golden, at(40, 0), at(65, 0))]
  plan.schedule(Drawing { strokes }, Settings { backing: :lace })
}

// The guide was on time until `from`, and next looks at the clock at `to`.
fn woken(timeline: Timeline, from: Int, to: Int, mode: Mode = keeping_time) -> Run {
  Run.on_time(timeline, from).after(to - from, timeline, mode)
}

test "a long pour can be called a second late, and a short one until it ends" {
  expect [(-1, 1000), (-1, 1001), (3000, 142_499), (3000, 142_500)].map(
    ((from, to)) => woken(two_lines(), from, to)
  )
    == [
      Run { time: 1000, called: 1 },
      Run { time: 1001, called: 0, phase: :missed },
      Run { time: 142_499, called: 2 },
      Run { time: 142_500, called: 1, phase: :missed },
    ]
}

test "the back is timed from the plan's flip, unless that's called over a second late" {
  expect [273_500, 273_501].map(to => woken(two_lines(), 150_000, to)) == [
    Run { time: 273_500, called: 3 },
    Run { time: 272_500, called: 3, delays: [Delay { call: 2, lost: 1001 }] },
  ]
}

test "a strip's flip can be 15 seconds late, and no more" {
  timeline = strip.schedule()
  expect [15_000, 15_001].map(
    late => woken(timeline, 280_000, timeline.flip_at + late, mode: :test_strip).phase
  ) == [:under_way, :spoiled]
}

test "a sleep through a count-in misses the same pour again" {
  timeline = two_lines()
  counting_in = woken(timeline, 15_000, 195_000).carried_on(timeline)
  expect counting_in.after(9000, timeline, keeping_time)
    == Run { time: 146_000, called: 1, phase: :missed, delays: [Delay { call: 1, lost: 58_000 }] }
}

test "the real times have all that was lost to a pour that's missed twice, and to a late flip" {
  timeline = two_lines()
  var run = woken(timeline, 15_000, 195_000).carried_on(timeline)
  run = run.after(9000, timeline, keeping_time).carried_on(timeline)
  run = run.after(5000, timeline, keeping_time).after(140_500, timeline, keeping_time)
  real = timeline.delayed(run.delays)
  expect real.steps.map(step => (step.start, step.end)) == [(0, 2500), (209_000, 209_500)]
  expect real.flip_at == 349_500
}

// With Wait for me, the guide looks at the clock at `time`.
fn Run.looked_at(self, time: Int) -> Run {
  @after(time - @time, @expected(two_lines(), Heat {}), waiting)
}

fn flip_at(run: Run) -> Int { run.expected(two_lines(), Heat {}).flip_at }

test "Wait for me stays on a pour, and expects it to end with its ring or else now" {
  called = Run {}.looked_at(0)
  runs = [1000, 2500, 10_000, 1_000_000].map(time => called.looked_at(time))
  expect runs.map(flip_at) == [272_500, 272_500, 280_000, 1_270_000]
  expect runs.all(run => cue.of(run.expected(two_lines(), Heat {}), run).signal == :pour(0))
}

test "a press counts from 0.4 seconds into a pour, and not between pours" {
  called = Run {}.looked_at(0)
  expect Run {}.pressed() == Run {} and called.looked_at(399).pressed().poured == []
  poured = called.looked_at(400).pressed()
  expect poured.poured == [Span { start: 0, end: 400 }]
  expect poured.looked_at(1300).pressed() == poured.looked_at(1300)
}

test "a pour that fell due in a sleep is called on waking, and its ring runs from then" {
  woke = Run {}.looked_at(0).looked_at(3000).pressed().looked_at(195_000)
  expect (woke.called, woke.phase, flip_at(woke)) == (2, :pouring(195_000), 326_000)
  drawn = [195_000, 195_250, 200_000].map(time => {
    run = woke.looked_at(time)
    run.drawn_at(run.expected(two_lines(), Heat {}), two_lines())
  })

  expect drawn == [142_000, 142_250, 142_499]
}
