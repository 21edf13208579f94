// A timer as it's saved: what's cooking, and how far its run has got.
import json { Json }
import ./drawing { Drawing }
import ./run { Phase, Run }
import ./settings { Settings }
import ./stopwatch { Stopwatch }
import ./timeline { Delay, Spans, Timeline }

// A portrait has its own copy of the drawing, which another tab can't change under the cook.
pub type Dish = portrait(drawing: Drawing, settings: Settings) | test_strip
pub Dish is Json

// A run's time is kept as a stopwatch, which goes on while the page is asleep or unloaded. The
// private fields are the rest of the run, laid out as released pages have saved it, and other files
// only ever see them as a Run.
pub type Timer {
  pub readonly dish: Dish? = none,
  watch: Stopwatch = :paused(0),
  // An earlier release didn't count its calls, so this is none in a run that it began.
  called: Size? = none,
  phase: Phase = :under_way,
  delays: List<Delay> = [],
  poured: Spans = [],
}

pub Timer is Json

pub fn Timer.off() -> Timer { Timer {} }

pub fn Timer.started(dish: Dish, now: Int) -> Timer {
  Timer { dish, watch: :running(now) }.with_run(Run {}, now)
}

pub fn Timer.is_paused(self) -> Bool { @watch is :paused(_) }

pub fn Timer.paused_or_resumed(self, now: Int) -> Timer {
  Timer { ..copy self, watch: @watch.toggled(now) }
}

// `now` is the time of day.
pub fn Timer.run_at(self, now: Int, plan: Timeline) -> Run {
  time = @watch.reading(now)
  called = @called else return Run.on_time(plan, time)
  Run { time, called, phase: @phase, delays: @delays, poured: @poured }
}

pub fn Timer.with_run(self, run: Run, now: Int) -> Timer {
  // All of a run is kept, so a field that's added to Run can't be forgotten here.
  claim every plan: Timeline { result.run_at(now, plan) == run }
  claim result.dish == @dish and result.is_paused() == @is_paused()

  Run { time, called, phase, delays, poured } = run
  Timer { dish: @dish, watch: @watch.set_to(time, now), called, phase, delays, poured }
}

// The stopwatch goes on by itself, so this stays true of a run in which only the time goes by.
pub fn Timer.has_run(self, run: Run, now: Int, plan: Timeline) -> Bool {
  @called is not none and @run_at(now, plan) == run
}
