// How far the guide has got through a timeline. The clock can jump when a device sleeps, so the
// guide counts its calls, and never goes past one that it hasn't made.
import json { Json }
import ./heat { second }
import ./timeline { Delay, Timeline }

pub const lead_in = 5 * second

const allowed_delay = second
const allowed_delay_of_a_strips_flip = 15 * second

// After a missed pour it waits for the cook, and then counts in to that pour.
pub type Phase = under_way | missed | counting_in | spoiled
pub Phase is Json

// The calls are the pours in their order, and then the flip.
pub data Run {
  // It's on the timeline, so it goes back for a call that's made late.
  time: Int = -lead_in,
  called: Size = 0,
  phase: Phase = :under_way,
  // Each time that it went back, which the pan didn't.
  delays: List<Delay> = [],
}

// A run that has made every call that was due by this time.
pub fn Run.on_time(timeline: Timeline, time: Int) -> Run {
  claim result.time == time and result.fits(timeline)

  pours = timeline.steps.count(step => step.start <= time)
  Run { time, called: if time < timeline.flip_at { pours } else { pours + 1 } }
}

pub fn Run.is_held(self) -> Bool { @phase is :missed | :spoiled }

pub fn Run.is_flipped(self, timeline: Timeline) -> Bool { @called > timeline.steps.size }

// When the first call that hasn't been made is due.
pub fn Run.due(self, timeline: Timeline) -> Int {
  timeline.steps.get(@called)?.start else timeline.flip_at
}

// The time and the count agree. Only a count-in goes back over a call, and only a run that's held
// goes past one.
pub spec fn Run.fits(self, timeline: Timeline) -> Bool {
  pours = timeline.steps.size
  match @phase {
    :under_way => @called <= pours + 1
      and (@called > pours) == (timeline.flip_at <= @time)
      and every i, step in timeline.steps { (i < @called) == (step.start <= @time) }
    :missed => @called < pours and timeline.steps[@called].start <= @time
    :counting_in => @called < pours and @time < timeline.steps[@called].start
    :spoiled => @called <= pours
  }
}

// The run when the guide next looks at the clock.
pub fn Run.after(self, elapsed: Size, timeline: Timeline, is_strip: Bool) -> Run {
  spec reached = @time + elapsed
  claim if @fits(timeline) { result.fits(timeline) }
  claim if @is_held() or @called > timeline.steps.size {
    (result.time, result.called, result.phase) == (reached, @called, @phase)
  }

  // A pour is missed if it has ended, or has been due for over a second. Nothing moves.
  claim if not @is_held() and timeline.steps.get(@called) is some(step) {
    result.time == reached
      and if reached < step.start {
        (result.called, result.phase) == (@called, @phase)
      } else if reached >= step.end or reached > step.start + 1000 {
        result.called == @called and result.phase == if is_strip { :spoiled } else { :missed }
      } else {
        result.called == @called + 1 and result.phase == :under_way
      }
  }

  // A late flip is called at once and the back is timed from then, unless it's too late for a
  // strip.
  claim if @phase == :under_way and @called == timeline.steps.size {
    late = reached - timeline.flip_at
    (result.phase == :spoiled) == (is_strip and late > 15_000)
      and (result.called > @called) == (late >= 0 and result.phase != :spoiled)
      and result.time
        == if result.called > @called and late > 1000 { timeline.flip_at } else { reached }
  }

  time = @time + elapsed
  late = time - @due(timeline)
  if @is_held() or @is_flipped(timeline) or late < 0 { return Run { ..self, time } }
  if timeline.steps.get(@called) is some(step) {
    if late <= allowed_delay and time < step.end {
      return Run { ..self, time, called: @called + 1, phase: :under_way }
    }

    return Run { ..self, time, phase: if is_strip { :spoiled } else { :missed } }
  }

  if is_strip and late > allowed_delay_of_a_strips_flip {
    return Run { ..self, time, phase: :spoiled }
  }

  var run = Run { ..self, time, phase: :under_way }
  if late > allowed_delay { run.go_back_to(timeline.flip_at) }
  Run { ..run, called: @called + 1 }
}

fn Run.go_back_to(edit self, time: Int) {
  @delays.push(Delay { call: @called, lost: @time - time })
  @time = time
}

// Goes back to five seconds before the missed pour, so everything later moves by the same amount.
pub fn Run.carried_on(self, timeline: Timeline) -> Run {
  claim if @fits(timeline) { result.fits(timeline) }
  claim if @phase != :missed { result == self }
  claim if @phase == :missed and timeline.steps.get(@called) is some(step) {
    (result.time, result.called, result.phase) == (step.start - 5000, @called, :counting_in)
  }

  if @phase != :missed { return self }
  var run = Run { ..self, phase: :counting_in }
  run.go_back_to(@due(timeline) - lead_in)
  run
}

// The time at which to draw the pattern, so that only what was called shows as poured. It stands
// still between pours.
pub fn Run.drawn_at(self, timeline: Timeline) -> Int {
  claim if @fits(timeline) {
    every i, step in timeline.steps { (step.start <= result) == (i < @called) }
  }

  is_pouring = @phase == :under_way and timeline.steps.any(step => step.start <= @time < step.end)
  if is_pouring { @time } else { @due(timeline) - 1 }
}
