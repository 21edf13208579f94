// The cook's settings, and the plan and the pancake that they make of the drawing.
import storage
import worker
import ../paint/pancake { Pancake }
import ../rules/advice
import ../rules/griddle { Griddle }
import ../rules/heat { Heat }
import ../rules/plan
import ../rules/settings { Settings }
import ../rules/stages
import ../rules/timeline { Timeline }
import ./sketchbook

// Earlier releases saved to the local area, which a killed browser can undo a minute of.
live earlier = storage.slot("settings", Settings {})
live saved = storage.slot("settings", @earlier.value, area: :unsent)

pub live settings = @saved.value
pub live plan = plan.schedule(sketchbook.drawing, @settings)
pub live stages = stages.of(@plan)

// These two trail the plan by a moment, while a worker runs the simulation.
pub var pancake: Frozen<Pancake>? = none
pub var hidden_count = 0

// This edits the newest saved settings, which a tab that was frozen won't have heard of.
pub fn adjust(change: pure fn(edit Settings)) { @saved.change(change) }

task keep_simulating {
  restart on @plan, @settings.heat

  (planned, heat) = (@plan, @settings.heat)
  (cooked, hidden) = await worker.run(() => simulate(planned, heat)) else simulate(planned, heat)
  (@pancake, @hidden_count) = (Frozen.of(cooked), hidden)
}

fn simulate(timeline: Timeline, heat: Heat) -> (Pancake, Int) {
  griddle = Griddle.of(timeline)
  (Pancake.of(timeline, griddle, heat), advice.count_hidden(timeline, griddle))
}
