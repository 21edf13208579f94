// When each pour happens, and when the pancake is flipped, in milliseconds from the start.
import json { Json }
import ./geometry { millimeter }
import ./heat { Heat, second }
import ./pour { Pour }

// How fast the cook moves the bottle, in millimeters a second.
pub table Pace | label: Str | speed: Int {
  careful      | "Careful"  | 30
  steady       | "Steady"   | 50
  quick        | "Quick"    | 80
}

pub Pace is Json

// The time to lift the bottle and find the start of the next line.
pub const lift_time = 1500

// Even a dot takes a moment to squeeze out.
pub const shortest_squeeze = 400

// A pour, and the least time that all of it has to cook.
pub data Order { pour: Pour, cook_time: Int } where cook_time > 0

pub data Step { pour: Pour, start: Int, end: Int } where end - start >= shortest_squeeze

pub fn Step.length(self) -> Int { @end - @start }

pub type Timeline { pub readonly steps: List<Step>, pub readonly flip_at: Int }
  claim is_one_at_a_time(@steps) and @flip_at >= 0
  claim every step in @steps { 0 <= step.start and step.end < @flip_at }

// The cook has one bottle, and has a second and a half to get it from one pour to the next.
spec fn is_one_at_a_time(steps: [Step]) -> Bool {
  every later in 0..steps.size {
    every earlier in 0..later { steps[earlier].end + 1500 <= steps[later].start }
  }
}

// Every darker pour is over before any lighter one starts.
pub spec fn Timeline.is_darkest_first(self) -> Bool {
  every a in @steps {
    every b in @steps {
      if a.pour.shade.is_darker_than(b.pour.shade) { a.end < b.start }
    }
  }
}

pub spec fn Timeline.gives_time_for(self, heat: Heat) -> Bool {
  every step in @steps { @flip_at - step.end >= heat.cook_time(step.pour.shade) }
}

pub fn Timeline.of(orders: [Order], pace: Pace) -> Timeline {
  claim is_timed_for(result.steps, orders, result.flip_at)

  from_flip = steps_before_flip(orders, orders.map(order => squeeze_time(order.pour, pace)))
  flip_at = -(from_flip.first()?.start else 0)
  Timeline { steps: from_flip.map(step => step.later_by(flip_at)), flip_at }
}

// The pours are in order, and each gets its cooking time. It only gets more if the next pour
// follows straight on, so no wait is longer than it has to be.
pub spec fn is_timed_for(steps: [Step], orders: [Order], flip_at: Int) -> Bool {
  steps.size == orders.size and every i, step in steps {
    cooked = flip_at - step.end
    is_followed = i + 1 < steps.size and steps[i + 1].start == step.end + lift_time
    step.pour == orders[i].pour
      and cooked >= orders[i].cook_time
      and (cooked == orders[i].cook_time or is_followed)
  }
}

// Works backward from a flip at time zero, so every time is negative.
fn steps_before_flip(orders: [Order], lengths: [Int]) -> List<Step> {
  require lengths.size == orders.size
  claim is_timed_for(result, orders, 0) and is_one_at_a_time(result)
  claim every i, step in result { step.length() == lengths[i] }

  var steps = List<Step>()
  for done, order in reverse orders {
    // The steps so far are a right timing of the last orders by themselves.
    invariant is_timed_for(steps, orders[done..], 0) and is_one_at_a_time(steps)

    next_start = steps.first()?.start else lift_time
    end = min(-order.cook_time, next_start - lift_time)
    steps.insert(0, Step { pour: order.pour, start: end - lengths[done], end })
  }

  steps
}

// When a pour was called, and when it was over.
pub data Span is Json { start: Int, end: Int } where start >= 0 and end - start >= shortest_squeeze

pub type Spans = List<Span> where every i in 1..it.size { it[i - 1].end + lift_time <= it[i].start }

// The first pours have the times in `begun`, and each of the rest takes `lag` longer than it did.
pub fn Timeline.retimed(self, begun: Spans, lag: Size, heat: Heat) -> Timeline {
  require begun.size <= @steps.size
  claim result.is_retimed(self, begun.size, lag, heat)
  claim every i, span in begun {
    result.steps[i].start == span.start and result.steps[i].end == span.end
  }

  rest = @steps[begun.size..]
  orders = rest.map(step => Order { pour: step.pour, cook_time: heat.cook_time(step.pour.shade) })
  from_flip = steps_before_flip(orders, rest.map(step => step.length() + lag))
  ready_at = if begun.last() is some(last) { last.end + lift_time } else { 0 }
  soonest = if from_flip.first() is some(next) { ready_at - next.start } else { 0 }
  var flip_at = soonest, steps = List<Step>()
  for i, span in begun {
    invariant steps.size == i and is_one_at_a_time(steps) and flip_at >= soonest
    invariant every j, step in steps {
      step.pour == @steps[j].pour
        and step.start == begun[j].start
        and step.end == begun[j].end
        and flip_at - step.end >= heat.cook_time(step.pour.shade)
    }

    // The flip has only been put off for the sake of one of these pours.
    invariant flip_at == soonest
      or any step in steps { flip_at - step.end == heat.cook_time(step.pour.shade) }

    steps.push(Step { pour: @steps[i].pour, start: span.start, end: span.end })
    flip_at = max(flip_at, span.end + heat.cook_time(@steps[i].pour.shade))
  }

  Timeline { steps: steps + from_flip.map(step => step.later_by(flip_at)), flip_at }
}

// The pours after the first `begun` are timed back from the flip as a plan's are. The flip can't be
// any earlier, since a pour that has begun has only just had its time, or the next call is as soon
// as it can be.
pub spec fn Timeline.is_retimed(self, plan: Timeline, begun: Int, lag: Int, heat: Heat) -> Bool {
  ready_at = if 0 < begun <= @steps.size { @steps[begun - 1].end + 1500 } else { 0 }
  @has_pours_of(plan)
    and @gives_time_for(heat)
    and (every i, step in @steps {
      if i >= begun {
        step.length() == plan.steps[i].length() + lag
          and (@has_just_its_time(step, heat) or @steps.get(i + 1)?.start == step.end + 1500)
      }
    })
    and ((@steps.get(begun)?.start else @flip_at) == ready_at
      or any i, step in @steps { i < begun and @has_just_its_time(step, heat) })
}

spec fn Timeline.has_just_its_time(self, step: Step, heat: Heat) -> Bool {
  @flip_at - step.end == heat.cook_time(step.pour.shade)
}

// Time that the pan went on cooking while a call was held up. The flip is the call after the last
// pour's.
pub data Delay is Json { call: Size, lost: Size }

pub spec fn lost_by(call: Int, delays: [Delay]) -> Int {
  delays.sum(delay => if delay.call <= call { delay.lost } else { 0 })
}

// Each delay moves its own call and every later one.
pub fn Timeline.delayed(self, delays: [Delay]) -> Timeline {
  claim result.is_delayed(self, delays)

  var timeline = self
  for delay in delays {
    timeline = Timeline {
      steps: List.filled_by(@steps.size, i => {
        timeline.steps[i].later_by(if delay.call <= i { delay.lost } else { 0 })
      }),
      flip_at: timeline.flip_at + delay.lost,
    }
  }

  timeline
}

pub spec fn Timeline.is_delayed(self, before: Timeline, delays: [Delay]) -> Bool {
  @has_pours_of(before)
    and @flip_at == before.flip_at + delays.sum(delay => delay.lost)
    and every i, step in before.steps {
      @steps[i].start == step.start + lost_by(i, delays)
        and @steps[i].end == step.end + lost_by(i, delays)
    }
}

pub spec fn Timeline.has_pours_of(self, other: Timeline) -> Bool {
  @steps.size == other.steps.size and every i, step in @steps { step.pour == other.steps[i].pour }
}

fn Step.later_by(self, time: Int) -> Step {
  Step { pour: @pour, start: @start + time, end: @end + time }
}

// Filling in needs less care than drawing a line, so it goes twice as fast.
fn squeeze_time(pour: Pour, pace: Pace) -> Int {
  speed = pace.speed * millimeter * (if pour.is_fill { 2 } else { 1 })
  max(shortest_squeeze, (pour.path.length() * F64(second) / F64(speed)).round().to_int_clamped())
}
