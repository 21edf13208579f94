// The simulated griddle, from the first pour until the pancake has landed on its other side.
import browser
import math { pi }
import ../rules/stages
import ../rules/timeline { Timeline, lift_time }
import ./pancake { Pancake }
import ./scenery { Pen }

pub fn paint_cooking(pen: Pen, pancake: Pancake, timeline: Timeline, time: Int) {
  scenery.batter(pen, 10.0, (edit pixels) => pancake.paint_top(F64(time), edit pixels))
  step = timeline.steps.get(stages.step_at(timeline, time)) else return
  if step.start - time <= lift_time { scenery.bottle(pen, stages.nozzle(step, time)) }
}

// `turn` goes from 0 to 1, as the pancake rises, turns over and lands.
pub fn paint_flipping(pen: Pen, pancake: Pancake, turn: F64) {
  height = (pi * turn).sin()
  size = 1.0 + 0.15 * height
  pen.scale(size * max((pi * turn).cos().abs(), 0.02), size)
  scenery.batter(pen, 16.0 + 150.0 * height, (edit pixels) => {
    if turn < 0.5 {
      pancake.paint_top(F64(pancake.flip_at), edit pixels)
    } else {
      pancake.paint_flipped(edit pixels)
    }
  })
}
