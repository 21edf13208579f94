// What the guide at the stove says at each moment. Time is negative until the first pour.
import ./heat { second }
import ./pour { Source }
import ./run { Run }
import ./stages { Stage, job_of }
import ./timeline { Step, Timeline }
import ./wording { clock }

const second_side = 45 * second

// The guide sounds a signal whenever it changes, so each has the number that sets it apart.
pub type Signal = silence | countdown(seconds: Int) | pour(step: Int) | flip | done | missed

pub data Cue {
  headline: Text,
  figure: Text,
  hint: Text,
  next: Text = "",
  signal: Signal,
  // How long it is until anything moves or changes.
  lasts: Int,
}

const animation_interval = 25

// A run that's under way calls what the timeline has at its time, and one that's waiting for a
// press stays on its pour. No other calls anything.
pub spec fn is_signal_of(signal: Signal, timeline: Timeline, run: Run) -> Bool {
  (is_under_way, since_flip) = (run.phase == :under_way, run.time - timeline.flip_at)
  (signal == :missed) == (run.phase is :missed | :spoiled)
    and (signal == :flip) == (is_under_way and 0 <= since_flip < 45_000)
    and (signal == :done) == (is_under_way and 45_000 <= since_flip)
    and (if signal is :pour(i) { 0 <= i < timeline.steps.size })
    and every i, step in timeline.steps {
      (signal == :pour(i))
        == if run.phase is :pouring(_) {
          i == run.called - 1
        } else {
          is_under_way and step.start <= run.time < step.end
        }
    }
}

pub fn of(timeline: Timeline, run: Run) -> Cue {
  claim is_signal_of(result.signal, timeline, run)

  // A count-in wakes in time for its pour, as any other wait does.
  claim if run.phase == :counting_in and run.fits(timeline) {
    run.time + result.lasts <= timeline.steps[run.called].start
  }

  match run.phase {
    :under_way => at(timeline, run.time)
    :pouring(_) => staying_on(timeline.steps[run.called - 1], timeline, run.time)
    :counting_in => getting_ready(stage_from(timeline, run.called), run.time)
    :missed => missed(stage_from(timeline, run.called), run.time)
    :spoiled => Cue {
      headline: "This strip is spoiled",
      figure: "",
      hint: "The timer was held up, so the bars won't show the right times. Start again with a clean pan.",
      signal: :missed,
      lasts: second,
    }
  }
}

// What a timeline has at this time. It may be a plan, or one that Wait for me has retimed.
pub fn at(timeline: Timeline, time: Int) -> Cue {
  // A pour is called for just as long as it's due, by the name of its own job.
  claim every i, step in timeline.steps {
    (result.signal == :pour(i)) == (step.start <= time < step.end)
  }

  claim if result.signal is :pour(i) {
    0 <= i < timeline.steps.size and result.headline == job_of(timeline.steps[i].pour).title()
  }

  claim (result.signal == :flip) == (timeline.flip_at <= time < timeline.flip_at + 45_000)
  claim (result.signal == :done) == (timeline.flip_at + 45_000 <= time)

  // In a wait between two pours, the cook keeps hold of the bottle just if they're of one shade.
  claim every i in 1..timeline.steps.size {
    (last, next) = (timeline.steps[i - 1], timeline.steps[i])
    if last.end <= time < next.start and next.start - last.end > 1500 {
      if next.pour.shade == last.pour.shade and next.pour.source != :test_bar {
        result.headline == "Get ready" and result.hint == "Hold the bottle over the ring."
      } else {
        result.headline == "Wait"
      }
    }
  }

  // The guide sleeps for `lasts`, and has to wake within 25 milliseconds of a pour or the flip.
  claim 0 < result.lasts <= 1000
  claim every step in timeline.steps {
    if time < step.start { time + result.lasts < step.start + 25 }
  }

  claim if time < timeline.flip_at { time + result.lasts < timeline.flip_at + 25 }

  all_stages = stages.of(timeline)
  position = stages.position_at(all_stages, time) else return getting_ready(all_stages[0], time)
  stage = all_stages[position]
  match stage.job {
    :flip => flipped(time - stage.start)
    :wait if is_within_a_shade(stage, timeline) => getting_ready(all_stages[position + 1], time)
    :wait => counting_down("Wait", "Leave it to brown.", all_stages[position + 1], time)
    else => pouring(timeline, stage, all_stages[position + 1..], time)
  }
}

// A strip's bars are all pale batter, but each is cooked to a different shade.
fn is_within_a_shade(wait: Stage, timeline: Timeline) -> Bool {
  next = timeline.steps.get(wait.first) else return false
  next.pour.source != :test_bar and next.pour.shade == timeline.steps[wait.first - 1].pour.shade
}

// Even if its timer is a third of a second late, the guide doesn't sleep through a pour.
pub proof fn no_pour_is_slept_through(timeline: Timeline, time: Int, step: Step) {
  require timeline.steps.has(step) and time < step.start
  claim if at(timeline, time) returns cue { time + cue.lasts + 333 < step.end }
}

// Once the pour is overdue its ring has stopped, and nothing moves until the press.
fn staying_on(step: Step, timeline: Timeline, time: Int) -> Cue {
  Cue {
    ..at(timeline, step.start),
    lasts: if time < step.end { animation_interval } else { second },
  }
}

// A missed pour may be in the middle of its batch, so it gets a stage of its own.
fn stage_from(timeline: Timeline, position: Int) -> Stage {
  step = timeline.steps[position]
  Stage { job: job_of(step.pour), start: step.start, end: step.end, first: position, count: 1 }
}

fn missed(next: Stage, time: Int) -> Cue {
  late = time - next.start
  Cue {
    headline: "Missed a pour",
    figure: clock(late - late % second),
    hint: "What's in the pan is still cooking, and will come out darker.",
    next: announce(next),
    signal: :missed,
    lasts: second - late % second,
  }
}

fn getting_ready(next: Stage, time: Int) -> Cue {
  counting_down("Get ready", "Hold the bottle over the ring.", next, time)
}

fn counting_down(headline: Str, hint: Str, next: Stage, time: Int) -> Cue {
  left = next.start - time
  seconds = left.ceil_div(second)
  Cue {
    headline,
    figure: clock(left),
    hint: if next.job == :flip and seconds <= 15 {
      "Loosen it all round with your spatula."
    } else {
      hint
    },
    next: announce(next),
    signal: if seconds <= 3 { :countdown(seconds) } else { :silence },
    lasts: until_tick(left),
  }
}

fn pouring(timeline: Timeline, stage: Stage, later: [Stage], time: Int) -> Cue {
  position = min(stages.step_at(timeline, time), stage.first + stage.count - 1)
  step = timeline.steps[position]

  // A job's pours are counted together, even if there are waits between them.
  number = timeline.steps[..position + 1].count(it => job_of(it.pour) == stage.job)
  count = timeline.steps.count(it => job_of(it.pour) == stage.job)
  is_squeezing = step.start <= time < step.end
  Cue {
    headline: stage.job.title(),
    figure: "{number} of {count}",
    hint: hint_for(step.pour.source, step.pour.is_fill),
    next: if later[0].job == :wait { announce_wait(later[1]) } else { announce(later[0]) },
    signal: if is_squeezing { :pour(position) } else { :silence },
    lasts: animation_interval,
  }
}

table hint_for(source: Source, is_fill: Bool) -> Str {
  :stroke(_) | false => "Follow the ring."
  :stroke(_) | true  => "Go round the edge, and then fill it in."
  :backing   | _     => "Squeeze hard, and go right over your lines."
  :bridge    | _     => "Squeeze hard, and overlap both sides."
  :test_bar  | _     => "Squeeze hard, and let the bars touch."
}

fn flipped(since: Int) -> Cue {
  left = second_side - since
  if left <= 0 {
    return Cue {
      headline: "Done",
      figure: clock(0),
      hint: "Slide it onto a plate.",
      signal: :done,
      lasts: second,
    }
  }

  Cue {
    headline: "Flip!",
    figure: clock(left),
    hint: "Turn it over in one go, and let the back cook.",
    signal: :flip,
    lasts: until_tick(left),
  }
}

fn announce(stage: Stage) -> Text { "Next: {stage.job.title().lower_ascii()}" }

fn announce_wait(then: Stage) -> Text { "Next: wait, then {then.job.title().lower_ascii()}" }

// How long a countdown goes on showing the same second.
fn until_tick(left: Int) -> Int { (left - 1) % second + 1 }
