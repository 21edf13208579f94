// The cook's settings, and the plan and the pancake that they make of the drawing.
import storage
import worker
import ../paint/pancake { Pancake }
import ../rules/griddle { Griddle }
import ../rules/plan
import ../rules/settings { Settings }
import ./sketchbook

live saved = storage.slot("settings", Settings {})

pub live settings = @saved.value
pub live timeline = plan.schedule(sketchbook.drawing, @settings)

// It trails the timeline by a moment, while a worker cooks it.
pub var pancake: Frozen<Pancake>? = none

task simulate {
  restart on @timeline, @settings.heat

  (steps, heat) = (@timeline, @settings.heat)
  cooked = await worker.run(() => Pancake.of(steps, Griddle.of(steps), heat))
  @pancake = Frozen.of(cooked else Pancake.of(steps, Griddle.of(steps), heat))
}
