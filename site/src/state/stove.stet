// The timed guide's run. It's kept for this tab, so that a reload doesn't cost the cook a pancake.
import router
import storage
import ../paint/pancake { Pancake }
import ../rules/advice
import ../rules/cue
import ../rules/drawing { Drawing }
import ../rules/griddle { Griddle }
import ../rules/heat { Heat }
import ../rules/plan
import ../rules/run { Mode, Run }
import ../rules/settings { Settings }
import ../rules/stages
import ../rules/stopwatch
import ../rules/strip
import ../rules/timeline { Timeline }
import ../rules/timer { Dish, Timer }
import ./kitchen
import ./screens { Screen }
import ./speaker
import ./wall_clock

// A timer doesn't run while the device sleeps. This is short enough that a device which wakes just
// before a pour still calls it.
const longest_sleep = 250

live saved = storage.slot("stove", Timer.off(), area: :tab)

// When the guide last looked at the clock. It changes too often to be saved with the drawing.
live last_look = storage.slot("last-look", 0, area: :tab, shows_notice: false)
var now = @last_look.found else wall_clock.now()
var steady_now = Clock.monotonic()

live dish = @saved.value.dish
pub live is_cooking = @dish is not none
pub live is_paused = @saved.value.is_paused()

// All that differs between a portrait and a test strip.
data Recipe {
  mode: Mode,
  plan: Timeline,
  heat: Heat,
  // Whether the guide shows what lost time does to the batter, and warns if it cooks too far. A
  // strip's bars are all pale batter, and are meant to go further.
  tracks_browning: Bool,
  // Where the cook goes afterward.
  screen: Screen,
}

live recipe = match @dish {
  some(:portrait(drawing, settings)) => portrait_recipe(drawing, settings)
  some(:test_strip) => strip_recipe(kitchen.settings.heat)
  none => portrait_recipe(Drawing {}, Settings {})
}

fn portrait_recipe(drawing: Drawing, settings: Settings) -> Recipe {
  Recipe {
    mode: :portrait(settings.guidance),
    plan: plan.schedule(drawing, settings),
    heat: settings.heat,
    tracks_browning: true,
    screen: :cook,
  }
}

fn strip_recipe(heat: Heat) -> Recipe {
  Recipe { mode: :test_strip, plan: strip.schedule(), heat, tracks_browning: false, screen: :strip }
}

pub live waits_for_cook = @recipe.mode == :portrait(:wait_for_me)

// A run has three timelines of the same pours. The plan is what was worked out before the start.
pub live plan = @recipe.plan
pub live stages = stages.of(@plan)
pub live run = @saved.value.run_at(@now, @plan)

// The guide makes its calls by this one, which is the plan until Wait for me retimes it.
pub live guide_timeline = if @waits_for_cook { @run.expected(@plan, @recipe.heat) } else { @plan }
pub live cue = cue.of(@guide_timeline, @run)
pub live is_flipped = @run.is_flipped(@guide_timeline)
pub live offers_poured = @waits_for_cook and not @is_flipped
live is_unfinished = @is_cooking and @run.phase != :spoiled and @cue.signal != :done
pub live is_ticking = @is_unfinished and not @is_paused

// The batter browns by this one, which adds the time lost to a missed pour or a late flip. It
// expects the cook to carry on at once.
live pan_timeline = @guide_timeline.delayed(@delays)
live delays = if @recipe.tracks_browning { @run.carried_on(@guide_timeline).delays } else { [] }

pub live overcooked = if @recipe.tracks_browning {
  advice.overcooked(@pan_timeline, @recipe.heat)
} else {
  []
}

// What the cook should find on the other side.
pub live pancake = Frozen.of(Pancake.of(@pan_timeline, Griddle.of(@pan_timeline), @recipe.heat))

pub fn start(dish: Dish) {
  speaker.prepare()
  read_the_clock()
  @saved.set(Timer.started(dish, @now))
}

// A press of Pause can land just after a pour was missed, and the guide then waits for Carry on.
pub fn pause_or_resume() {
  catch_up()
  if not @run.is_held() { @saved.set(@saved.value.paused_or_resumed(@now)) }
}

pub fn carry_on() {
  catch_up()
  keep(@run.carried_on(@guide_timeline))
}

pub fn press() {
  catch_up()
  if not @is_paused { keep(@run.pressed()) }
}

pub fn stop() {
  screens.move_on_to(@recipe.screen)
  @saved.set(Timer.off())
}

fn read_the_clock() {
  (@now, @steady_now) = (wall_clock.now(), Clock.monotonic())
  @last_look.set(@now)
}

fn catch_up() {
  (before, then, steady_then) = (@run, @now, @steady_now)
  read_the_clock()
  elapsed = stopwatch.elapsed(@now - then, (@steady_now - steady_then).ms())
  keep(before.after(if @is_paused { 0 } else { elapsed }, @guide_timeline, @recipe.mode))
}

// It saves nothing if only the time has gone by, since a save writes out the whole drawing.
fn keep(run: Run) {
  if not @saved.value.has_run(run, @now, @plan) { @saved.set(@saved.value.with_run(run, @now)) }
}

// It uses a timer and not frames, which a hidden tab doesn't get.
task tick {
  restart on @is_ticking

  while @is_ticking {
    catch_up()
    await sleep(Duration.from_ms(min(@cue.lasts, longest_sleep)))
  }
}

// Closing the tab ends the timer, and a reload silences it.
task ask_before_leaving {
  run while @is_unfinished

  await router.ask_before_leaving("Leave the timer?")
}
