// The timed guide's run. It's kept for this tab, so that a reload doesn't cost the cook a pancake.
import json { Json }
import storage
import ../paint/pancake { Pancake }
import ../rules/cue
import ../rules/drawing { Drawing }
import ../rules/griddle { Griddle }
import ../rules/plan
import ../rules/settings { Settings }
import ../rules/stages
import ../rules/stopwatch { Stopwatch }
import ../rules/strip
import ./kitchen
import ./screens
import ./speaker
import ./wall_clock

// A run has its own copy of the drawing, which another tab can't change under the cook.
pub type Dish = portrait(drawing: Drawing, settings: Settings) | test_strip
Dish is Json

data Stove is Json { dish: Dish? = none, watch: Stopwatch = :paused(0) }

live saved = storage.slot("stove", Stove {}, area: :tab)
var now = wall_clock.now()

pub live dish = @saved.value.dish
pub live is_paused = @saved.value.watch is :paused(_)
pub live time = @saved.value.watch.reading(@now)

pub live timeline = match @dish {
  some(:portrait(drawing, settings)) => plan.schedule(drawing, settings)
  some(:test_strip) => strip.schedule()
  none => plan.schedule(Drawing {}, Settings {})
}

pub live stages = stages.of(@timeline)
pub live cue = cue.at(@timeline, @time)
pub live is_flipped = @time >= @timeline.flip_at
pub live is_ticking = @dish is not none and not @is_paused and @cue.signal != :done

// What the cook should find on the other side.
pub live pancake = Frozen.of(Pancake.of(@timeline, Griddle.of(@timeline), @heat))

live heat = if @dish is some(:portrait(_, settings)) {
  settings.heat
} else {
  kitchen.settings.heat
}

pub fn start(dish: Dish) {
  speaker.prepare()
  @now = wall_clock.now()
  @saved.set(Stove { dish, watch: :running(@now + cue.lead_in) })
}

pub fn pause_or_resume() {
  @now = wall_clock.now()
  @saved.set(Stove { dish: @dish, watch: @saved.value.watch.toggled(@now) })
}

pub fn stop() {
  screens.move_on_to(if @dish == :test_strip { :strip } else { :cook })
  @saved.set(Stove {})
}

// It uses a timer and not frames, which a hidden tab doesn't get.
task tick {
  run while @is_ticking

  loop {
    await sleep(Duration.from_ms(@cue.lasts))
    @now = wall_clock.now()
  }
}
