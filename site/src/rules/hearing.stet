// What the cook hears over a whole run, however the device sleeps. The page doesn't call this. It
// drives the guide's rules as the page does, to claim what must always hold.
import ./cue { Signal }
import ./heat { Heat }
import ./run { Mode, Run, lead_in, only_a_pour_moves_the_times }
import ./stages { start_of }
import ./timeline { Timeline, lost_by }

// The guide can look at the clock after any length of time. `uncounted` is time that the timer
// doesn't see, as in a pause.
pub type Event = look(elapsed: Size) | uncounted(Size) | carry_on | press

// `time` is how long after the start it really was. `pan_time` leaves out what was uncounted, and
// is zero when the first pour is due.
pub data Call { signal: Signal, time: Int, pan_time: Int }

// `signal` is the guide's at the end, and `real` is the timeline of its pancake and its warning.
pub data Heard {
  calls: List<Call>,
  presses: List<Int> = [],
  pan_time: Int,
  signal: Signal,
  real: Timeline,
}

// A test strip always keeps time.
pub fn under_keep_time(events: [Event], timeline: Timeline, heat: Heat, mode: Mode) -> Heard {
  require mode != :portrait(:wait_for_me)
  spec pours = timeline.steps.size

  // Each pour is called once and in order, and then the flip. It isn't done until they all are.
  claim are_in_order(result.calls, pours)
  claim if result.signal == :done { result.calls.size == pours + 1 }

  // The flip isn't called until every pour has had its shade's time since it was called.
  claim if timeline.gives_time_for(heat) and result.calls.get(pours) is some(flip) {
    every i, step in timeline.steps {
      flip.time - result.calls[i].time >= heat.cook_time(step.pour.shade)
    }
  }

  // The guide's pancake has each pour with its ring, and that and the flip within a second before
  // their calls.
  claim result.real.has_pours_of(timeline)
  claim every i, step in result.real.steps { step.length() == timeline.steps[i].length() }
  claim every i, call in result.calls { 0 <= call.pan_time - start_of(result.real, i) <= 1000 }
  claim if timeline.gives_time_for(heat) { result.real.gives_time_for(heat) }

  var run = Run {}, now = 0, pan_time = -lead_in, calls = List<Call>()
  var signal = cue.of(timeline, run).signal
  for event in events {
    invariant run.fits(timeline) and cue.is_signal_of(signal, timeline, run)
    invariant calls.size == run.called and are_in_order(calls, pours)
    invariant every i, step in timeline.steps {
      if i < calls.size {
        now - calls[i].time > run.time - step.end
          and if calls.get(pours) is some(flip) {
            flip.time - calls[i].time > timeline.flip_at - step.end
          }
      }
    }

    // The pan is ahead of the run by all that was lost, and a delay moves no earlier call.
    invariant run.phase is not :pouring(_) and pan_time == run.time + lost_by(pours, run.delays)
    invariant every delay in run.delays { delay.call <= min(run.called, pours) }
    invariant every i, call in calls {
      0 <= call.pan_time - start_of(timeline, i) - lost_by(i, run.delays) <= 1000
    }

    match event {
      :look(elapsed) => {
        run = run.after(elapsed, timeline, mode)
        (now, pan_time) = (now + elapsed, pan_time + elapsed)
      }
      :uncounted(time) => now += time
      :carry_on => run = run.carried_on(timeline)
      :press => run = run.pressed()
    }

    next = cue.of(timeline, run).signal
    if next != signal and next is :pour(_) | :flip {
      calls.push(Call { signal: next, time: now, pan_time })
    }

    signal = next
  }

  Heard { calls, pan_time, signal, real: timeline.delayed(run.carried_on(timeline).delays) }
}

// The cook counts a press if a pour has been showing for 0.4 seconds.
pub fn under_wait_for_me(events: [Event], plan: Timeline, heat: Heat) -> Heard {
  spec pours = plan.steps.size

  // Each pour is called once and in order, and then the flip. None is ever missed.
  claim are_in_order(result.calls, pours) and result.signal != :missed
  claim if result.signal == :done { result.calls.size == pours + 1 }

  // The guide stays on a pour until it's pressed, and calls nothing more for a second and a half.
  claim follow_presses(result.calls, result.presses)
  claim if result.presses.size < result.calls.size <= pours {
    result.signal == :pour(result.presses.size)
  }

  // The flip has been called just if every pour has had its shade's time since its press.
  claim (result.calls.size > pours) == is_cooked(plan, heat, result.presses, result.pan_time)

  // The guide's pancake has each pour from its call to its press, and the flip within a second
  // before its call.
  claim result.real.has_pours_of(plan) and result.real.gives_time_for(heat)
  claim every i, press in result.presses {
    result.real.steps[i].start == result.calls[i].pan_time and result.real.steps[i].end == press
  }

  claim if result.calls.get(pours) is some(flip) {
    0 <= flip.pan_time - result.real.flip_at <= 1000
  }

  var run = Run {}, now = 0, pan_time = -lead_in, calls = List<Call>(), presses = List<Int>()
  var timeline = run.expected(plan, heat)
  var signal = cue.of(timeline, run).signal
  for event in events {
    // The run, its timeline and what the cook has counted all tell the same story.
    invariant run.presses_add_up(plan) and identical(timeline, run.expected(plan, heat))
    invariant run.fits(timeline) and cue.is_signal_of(signal, timeline, run)
    invariant calls.size == run.called and are_in_order(calls, pours)
    invariant follow_presses(calls, presses) and presses.size == run.poured.size
    invariant every i, span in run.poured {
      span.start == calls[i].pan_time and span.end == presses[i]
    }

    invariant timeline.has_pours_of(plan) and timeline.gives_time_for(heat)
    invariant every i, span in run.poured {
      timeline.steps[i].start == span.start and timeline.steps[i].end == span.end
    }

    invariant if run.phase is :pouring(since) { since == calls[presses.size].pan_time }
    invariant run.delays.size <= 1 and every delay in run.delays { delay.call == pours }
    invariant if calls.get(pours) is some(flip) {
      0 <= flip.pan_time - timeline.flip_at - lost_by(pours, run.delays) <= 1000
        and pan_time >= timeline.flip_at
    } else {
      run.delays.is_empty() and pan_time == run.time
    }

    spec before = run
    match event {
      :look(elapsed) => {
        run = run.after(elapsed, timeline, :portrait(:wait_for_me))
        (now, pan_time) = (now + elapsed, pan_time + elapsed)
      }
      :uncounted(time) => now += time
      :carry_on => run = run.carried_on(timeline)
      :press => {
        prove (signal is :pour(_)) == (run.phase is :pouring(_))
        if signal is :pour(i) and pan_time - calls[i].pan_time >= 400 { presses.push(pan_time) }
        run = run.pressed()
      }
    }

    timeline = run.expected(plan, heat)
    proof only_a_pour_moves_the_times(before, run, plan, heat)
    prove run.presses_add_up(plan) and run.fits(timeline)
    next = cue.of(timeline, run).signal
    prove (next is :pour(_)) == (run.phase is :pouring(_))
    if next != signal and next is :pour(_) | :flip {
      calls.push(Call { signal: next, time: now, pan_time })
    }

    prove calls.size == run.called and presses.size == run.poured.size
    signal = next
  }

  Heard { calls, presses, pan_time, signal, real: timeline.delayed(run.delays) }
}

spec fn follow_presses(calls: [Call], presses: [Int]) -> Bool {
  presses.size <= calls.size <= presses.size + 1
    and every i in 1..calls.size { calls[i].pan_time >= presses[i - 1] + 1500 }
}

spec fn is_cooked(plan: Timeline, heat: Heat, presses: [Int], time: Int) -> Bool {
  time >= 0
    and presses.size == plan.steps.size
    and every i, step in plan.steps { time - presses[i] >= heat.cook_time(step.pour.shade) }
}

spec fn are_in_order(calls: [Call], pours: Int) -> Bool {
  calls.size <= pours + 1 and every i, call in calls {
    if i < pours { call.signal == :pour(i) } else { call.signal == :flip }
  }
}
