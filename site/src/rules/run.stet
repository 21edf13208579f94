// How far the guide has got through a timeline. The clock can jump when a device sleeps, so the
// guide counts its calls, and never goes past one that it hasn't made.
import json { Json }
import ./heat { Heat, second }
import ./lag
import ./settings { Guidance }
import ./timeline { Delay, Span, Spans, Timeline, shortest_squeeze }

pub const lead_in = 5 * second

const allowed_delay = second
const allowed_delay_of_a_strips_flip = 15 * second

pub type Mode = portrait(Guidance) | test_strip

// After a missed pour it waits for the cook, and then counts in to that pour. With Wait for me,
// it's `pouring` from each call until its press.
pub type Phase = under_way | missed | counting_in | spoiled | pouring(since: Int)
pub Phase is Json

// The calls are the pours in their order, and then the flip.
pub data Run {
  // It's on the timeline, so it goes back for a call that's made late.
  time: Int = -lead_in,
  called: Size = 0,
  phase: Phase = :under_way,
  // Each time that it went back, which the pan didn't.
  delays: List<Delay> = [],
  // With Wait for me, each finished pour from its call to its press.
  poured: Spans = [],
}

// A run that has made every call that was due by this time.
pub fn Run.on_time(timeline: Timeline, time: Int) -> Run {
  claim result.time == time and result.fits(timeline)

  pours = timeline.steps.count(step => step.start <= time)
  Run { time, called: if time < timeline.flip_at { pours } else { pours + 1 } }
}

pub fn Run.is_held(self) -> Bool { @phase is :missed | :spoiled }

pub fn Run.is_flipped(self, timeline: Timeline) -> Bool { @called > timeline.steps.size }

// When the first call that hasn't been made is due.
pub fn Run.due(self, timeline: Timeline) -> Int {
  timeline.steps.get(@called)?.start else timeline.flip_at
}

// The time and the count agree. Only a count-in goes back over a call, and only a run that's held
// goes past one.
pub spec fn Run.fits(self, timeline: Timeline) -> Bool {
  pours = timeline.steps.size
  match @phase {
    :under_way => @called <= pours + 1
      and (@called > pours) == (timeline.flip_at <= @time)
      and every i, step in timeline.steps { (i < @called) == (step.start <= @time) }
    :missed => @called < pours and timeline.steps[@called].start <= @time
    :counting_in => @called < pours and @time < timeline.steps[@called].start
    :spoiled => @called <= pours
    :pouring(_) => 0 < @called <= pours and timeline.steps[@called - 1].start <= @time
  }
}

// With Wait for me, each pour that was called has had its press, unless it's still being poured.
pub spec fn Run.presses_add_up(self, plan: Timeline) -> Bool {
  pours = plan.steps.size
  match @phase {
    :under_way => @poured.size == min(@called, pours)
    :pouring(since) => @poured.size + 1 == @called and @called <= pours and since <= @time
    else => false
  }
}

// The run when the guide next looks at the clock.
pub fn Run.after(self, elapsed: Size, timeline: Timeline, mode: Mode) -> Run {
  spec reached = @time + elapsed
  spec is_stopped = @phase is :missed | :spoiled | :pouring(_)
  claim if @fits(timeline) { result.fits(timeline) }
  claim if is_stopped or @called > timeline.steps.size {
    (result.time, result.called, result.phase) == (reached, @called, @phase)
  }

  // With Wait for me, a pour begins when it's called, however late. Otherwise it's missed if it has
  // ended, or has been due for over a second. Nothing moves.
  claim if not is_stopped and timeline.steps.get(@called) is some(step) {
    result.time == reached
      and if reached < step.start {
        (result.called, result.phase) == (@called, @phase)
      } else if mode == :portrait(:wait_for_me) {
        result.called == @called + 1 and result.phase is :pouring(since) and since == reached
      } else if reached >= step.end or reached > step.start + 1000 {
        result.called == @called
          and result.phase == if mode == :test_strip { :spoiled } else { :missed }
      } else {
        result.called == @called + 1 and result.phase == :under_way
      }
  }

  // The time that goes back is recorded as lost, and no other record changes.
  claim result.poured == @poured
  claim if result.time == reached {
    result.delays == @delays
  } else {
    result.delays.size == @delays.size + 1
      and result.delays[..@delays.size] == @delays
      and result.delays[@delays.size].call == @called
      and result.delays[@delays.size].lost == reached - result.time
  }

  // A late flip is called at once and the back is timed from then, unless it's too late for a
  // strip.
  claim if @phase == :under_way and @called == timeline.steps.size {
    late = reached - timeline.flip_at
    (result.phase == :spoiled) == (mode == :test_strip and late > 15_000)
      and (result.called > @called) == (late >= 0 and result.phase != :spoiled)
      and result.time
        == if result.called > @called and late > 1000 { timeline.flip_at } else { reached }
  }

  var run = Run { ..copy self, time: @time + elapsed }
  (late, is_strip) = (run.time - @due(timeline), mode == :test_strip)
  if @is_held() or @phase is :pouring(_) or @is_flipped(timeline) or late < 0 { return run }
  if timeline.steps.get(@called) is some(step) {
    if mode == :portrait(:wait_for_me) {
      return Run { ..run, called: @called + 1, phase: :pouring(run.time) }
    }

    if late <= allowed_delay and run.time < step.end {
      return Run { ..run, called: @called + 1, phase: :under_way }
    }

    return Run { ..run, phase: if is_strip { :spoiled } else { :missed } }
  }

  if is_strip and late > allowed_delay_of_a_strips_flip { return Run { ..run, phase: :spoiled } }
  if late > allowed_delay { run.go_back_to(timeline.flip_at) }
  Run { ..run, called: @called + 1, phase: :under_way }
}

fn Run.go_back_to(edit self, time: Int) {
  @delays.push(Delay { call: @called, lost: @time - time })
  @time = time
}

// Goes back to five seconds before the missed pour, so everything later moves by the same amount.
pub fn Run.carried_on(self, timeline: Timeline) -> Run {
  claim if @fits(timeline) { result.fits(timeline) }
  claim if @phase != :missed { result == self }
  claim if @phase == :missed and timeline.steps.get(@called) is some(step) {
    (result.time, result.called, result.phase) == (step.start - 5000, @called, :counting_in)
  }

  if @phase != :missed { return self }
  var run = Run { ..copy self, phase: :counting_in }
  run.go_back_to(@due(timeline) - lead_in)
  run
}

// A press just after a call was meant for the pour before.
pub fn Run.takes_press(self) -> Bool {
  @phase is :pouring(since) and @time - since >= shortest_squeeze
}

pub fn Run.pressed(self) -> Run {
  claim if @phase is :pouring(since) and @time - since >= 400 {
    result == Run { ..self, phase: :under_way, poured: result.poured }
      and result.poured == @poured + [Span { start: since, end: @time }]
  } else {
    result == self
  }

  :pouring(since) = @phase else return self
  if not @takes_press() { return self }
  var run = Run { ..copy self, phase: :under_way }
  run.poured = run.poured + [Span { start: since, end: @time }]
  run
}

// The timeline that Wait for me goes by. It has the real times so far, and expects a pour that's
// under way to take its ring's time and the lag, or to end now if that has passed.
pub fn Run.expected(self, plan: Timeline, heat: Heat) -> Timeline {
  spec done = @poured.size
  spec usual = lag.of(plan, @poured)
  claim result.is_retimed(plan, if @phase is :pouring(_) { done + 1 } else { done }, usual, heat)
  claim every i, span in @poured {
    result.steps[i].start == span.start and result.steps[i].end == span.end
  }

  claim if @phase is :pouring(since) {
    result.steps[done].start == since
      and result.steps[done].end == max(since + plan.steps[done].length() + usual, @time)
  }

  // No other call is due during a pour, or at its press.
  claim if @presses_add_up(plan)
      and (@phase is :pouring(_) or (@called == done and @poured.last()?.end == @time)) {
    @fits(result)
  }

  extra = lag.of(plan, @poured)
  :pouring(since) = @phase else return plan.retimed(@poured, extra, heat)
  end = max(since + plan.steps[@poured.size].length() + extra, @time)
  plan.retimed(@poured + [Span { start: since, end }], extra, heat)
}

// Between pours, the time that goes by moves nothing.
pub proof fn only_a_pour_moves_the_times(a: Run, b: Run, plan: Timeline, heat: Heat) {
  claim if a.phase == :under_way
      and b.phase == :under_way
      and a.poured == b.poured
      and a.expected(plan, heat) returns before
      and b.expected(plan, heat) returns after {
    identical(before, after)
  }
}

// The time in the plan at which to draw the pattern, so that only what was called shows as poured.
// It stands still between pours, and at the end of a pour that's waiting for its press.
pub fn Run.drawn_at(self, timeline: Timeline, plan: Timeline) -> Int {
  claim if @fits(timeline) and timeline.steps.size == plan.steps.size {
    every i, step in plan.steps { (step.start <= result) == (i < @called) }
  }

  // A ring starts at its call, and keeps the plan's speed.
  claim if @phase is :pouring(_) and plan.steps.get(@called - 1) is some(ring) {
    result == min(ring.start + @time - timeline.steps[@called - 1].start, ring.end - 1)
  }

  position = @current_pour(timeline) else return @due(plan) - 1
  ring = plan.steps[position]
  min(ring.start + @time - timeline.steps[position].start, ring.end - 1)
}

fn Run.current_pour(self, timeline: Timeline) -> Int? {
  match @phase {
    :pouring(_) => @called - 1
    :under_way => Int(try timeline.steps.find_where(step => step.start <= @time < step.end))
    else => none
  }
}
