// What the cook hears over a whole run, however the device sleeps. The page doesn't call this. It
// drives the guide's rules as the page does, to claim what must always hold.
import ./cue { Signal }
import ./heat { Heat }
import ./run { Mode, Run }
import ./timeline { Timeline }

// The guide can look at the clock after any length of time. `uncounted` is time that the timer
// doesn't see, as in a pause.
pub type Event = look(elapsed: Size) | uncounted(Size) | carry_on

// `time` is how long after the start it really was.
pub data Call { signal: Signal, time: Int }

pub data Heard { calls: List<Call>, is_done: Bool }

pub fn over(events: [Event], timeline: Timeline, heat: Heat, mode: Mode) -> Heard {
  require mode != :portrait(:wait_for_me)
  spec pours = timeline.steps.size

  // Each pour is called once and in order, and then the flip. It isn't done until they all are.
  claim are_in_order(result.calls, pours)
  claim if result.is_done { result.calls.size == pours + 1 }

  // The flip isn't called until every pour has had its shade's time since it was called.
  claim if timeline.gives_time_for(heat) and result.calls.get(pours) is some(flip) {
    every i, step in timeline.steps {
      flip.time - result.calls[i].time >= heat.cook_time(step.pour.shade)
    }
  }

  var run = Run {}, now = 0, calls = List<Call>()
  var signal = cue.of(timeline, run).signal
  for event in events {
    invariant run.fits(timeline) and cue.is_signal_of(signal, timeline, run)
    invariant calls.size == run.called and are_in_order(calls, pours)
    invariant every i, step in timeline.steps {
      if i < calls.size {
        now - calls[i].time > run.time - step.end
          and if calls.get(pours) is some(flip) {
            flip.time - calls[i].time > timeline.flip_at - step.end
          }
      }
    }

    match event {
      :look(elapsed) => (run, now) = (run.after(elapsed, timeline, mode), now + elapsed)
      :uncounted(time) => now += time
      :carry_on => run = run.carried_on(timeline)
    }

    next = cue.of(timeline, run).signal
    if next != signal and next is :pour(_) | :flip { calls.push(Call { signal: next, time: now }) }
    signal = next
  }

  Heard { calls, is_done: signal == :done }
}

spec fn are_in_order(calls: [Call], pours: Int) -> Bool {
  calls.size <= pours + 1 and every i, call in calls {
    if i < pours { call.signal == :pour(i) } else { call.signal == :flip }
  }
}
