// The timed guide's run. It's kept for this tab, so that a reload doesn't cost the cook a pancake.
import json { Json }
import router
import storage
import ../paint/pancake { Pancake }
import ../rules/advice
import ../rules/cue
import ../rules/drawing { Drawing }
import ../rules/griddle { Griddle }
import ../rules/plan
import ../rules/run { Mode, Phase, Run, lead_in }
import ../rules/settings { Settings }
import ../rules/stages
import ../rules/stopwatch { Stopwatch }
import ../rules/strip
import ../rules/timeline { Delay, Spans }
import ./kitchen
import ./screens
import ./speaker
import ./wall_clock

// A run has its own copy of the drawing, which another tab can't change under the cook.
pub type Dish = portrait(drawing: Drawing, settings: Settings) | test_strip
Dish is Json

// An earlier release didn't count its calls, so `called` is none in a run that it began.
data Stove is Json {
  dish: Dish? = none,
  watch: Stopwatch = :paused(0),
  called: Size? = none,
  phase: Phase = :under_way,
  delays: List<Delay> = [],
  poured: Spans = [],
}

// A timer doesn't run while the device sleeps. This is short enough that a device which wakes just
// before a pour still calls it.
const longest_sleep = 250

live saved = storage.slot("stove", Stove {}, area: :tab)

// When the guide last looked at the clock. It changes too often to be saved with the drawing.
live last_look = storage.slot("last-look", 0, area: :tab, shows_notice: false)
var now = @last_look.found else wall_clock.now()
var steady_now = Clock.monotonic()

live dish = @saved.value.dish
pub live is_cooking = @dish is not none
pub live is_paused = @saved.value.watch is :paused(_)
live time = @saved.value.watch.reading(@now)

live mode: Mode = if @dish is some(:portrait(_, settings)) {
  :portrait(settings.guidance)
} else {
  :test_strip
}

pub live waits_for_cook = @mode == :portrait(:wait_for_me)

pub live planned = match @dish {
  some(:portrait(drawing, settings)) => plan.schedule(drawing, settings)
  some(:test_strip) => strip.schedule()
  none => plan.schedule(Drawing {}, Settings {})
}

pub live stages = stages.of(@planned)

pub live run = if @saved.value.called is some(called) {
  stove = @saved.value
  Run { time: @time, called, phase: stove.phase, delays: stove.delays, poured: stove.poured }
} else {
  Run.on_time(@planned, @time)
}

pub live timeline = if @waits_for_cook { @run.expected(@planned, @heat) } else { @planned }
pub live cue = cue.of(@timeline, @run)
pub live is_flipped = @run.is_flipped(@timeline)
pub live offers_poured = @waits_for_cook and not @is_flipped
live is_unfinished = @is_cooking and @run.phase != :spoiled and @cue.signal != :done
pub live is_ticking = @is_unfinished and not @is_paused

// A portrait's real times so far, and those that are expected if the cook carries on at once.
live delays = if @dish == :test_strip { [] } else { @run.carried_on(@timeline).delays }
live real = @timeline.delayed(@delays)

// A strip's bars are all pale batter, and are meant to go further.
pub live overcooked = if @dish == :test_strip { [] } else { advice.overcooked(@real, @heat) }

// What the cook should find on the other side.
pub live pancake = Frozen.of(Pancake.of(@real, Griddle.of(@real), @heat))

live heat = if @dish is some(:portrait(_, settings)) {
  settings.heat
} else {
  kitchen.settings.heat
}

pub fn start(dish: Dish) {
  speaker.prepare()
  read_the_clock()
  @saved.set(Stove { dish, watch: :running(@now + lead_in), called: 0 })
}

// A press of Pause can land just after a pour was missed, and the guide then waits for Carry on.
pub fn pause_or_resume() {
  catch_up()
  if not @run.is_held() {
    @saved.set(Stove { ..@saved.value, watch: @saved.value.watch.toggled(@now) })
  }
}

pub fn carry_on() {
  catch_up()
  keep(@run.carried_on(@timeline))
}

pub fn press() {
  catch_up()
  if not @is_paused { keep(@run.pressed()) }
}

pub fn stop() {
  screens.move_on_to(if @dish == :test_strip { :strip } else { :cook })
  @saved.set(Stove {})
}

fn read_the_clock() {
  (@now, @steady_now) = (wall_clock.now(), Clock.monotonic())
  @last_look.set(@now)
}

fn catch_up() {
  (before, then, steady_then) = (@run, @now, @steady_now)
  read_the_clock()
  elapsed = stopwatch.elapsed(@now - then, (@steady_now - steady_then).ms())
  keep(before.after(if @is_paused { 0 } else { elapsed }, @timeline, @mode))
}

// It saves nothing if only the time has gone by.
fn keep(run: Run) {
  watch = @saved.value.watch.set_to(run.time, @now)
  if (watch, some(run.called), run.phase)
      != (@saved.value.watch, @saved.value.called, @saved.value.phase) {
    @saved.set(Stove {
      dish: @dish,
      watch,
      called: run.called,
      phase: run.phase,
      delays: run.delays,
      poured: run.poured,
    })
  }
}

// It uses a timer and not frames, which a hidden tab doesn't get.
task tick {
  restart on @is_ticking

  while @is_ticking {
    catch_up()
    await sleep(Duration.from_ms(min(@cue.lasts, longest_sleep)))
  }
}

// Closing the tab ends the timer, and a reload silences it.
task ask_before_leaving {
  run while @is_unfinished

  await router.ask_before_leaving("Leave the timer?")
}
