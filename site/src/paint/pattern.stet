// The pan as the guide shows it: what's been poured, what to pour now, and what's to come.
import browser
import ../rules/stages { Stage }
import ../rules/timeline { Step, Timeline }
import ./scenery { Pen }

const later = "#57514e"
const due = "#b06a2c"
const route = "#ff9d3c"
const light_batter = "#e9dab4"
const dim_batter = "#b9a987"

pub fn paint(pen: Pen, timeline: Timeline, all_stages: [Stage], time: Int) {
  position = stages.step_at(timeline, time)
  batch = all_stages.first_where(stage => position < stage.first + stage.count)
  batch_end = if batch is some(stage) { stage.first + stage.count } else { position }

  for step in timeline.steps[..position] {
    if is_underlay(step) { paint_dabs(pen, step, size_of(step), light_batter) }
  }

  // A backing would hide the picture, so it isn't shown until it's due.
  for step in timeline.steps[batch_end..] {
    if step.pour.source != :backing { paint_dabs(pen, step, size_of(step), later) }
  }

  for step in timeline.steps[position..batch_end] { paint_dabs(pen, step, size_of(step), due) }
  current: read Step? = timeline.steps.get(position)
  if current is some(step) {
    paint_route(pen, step)
    paint_dabs(pen, step, stages.dabs_landed(step, time), light_batter)
  }

  // As on the griddle, the first pour is the one that shows.
  for step in reverse timeline.steps[..position] {
    if is_underlay(step) { continue }
    paint_dabs(pen, step, size_of(step), color_once_poured(step))
  }

  if current is some(step) { paint_ring(pen, step, time) }
}

// Batter is light as it lands. A darker stroke then dims, so that the picture still stands out
// from the backing. Pale batter stays light, since it hardly browns and is mostly backing.
fn color_once_poured(step: Step) -> Str {
  if step.pour.shade == :pale { light_batter } else { dim_batter }
}

// A darker backing can have strokes after it, which the cook has to see in order to follow them.
fn is_underlay(step: Step) -> Bool { step.pour.source == :backing and step.pour.shade != :pale }

fn size_of(step: Step) -> Int { step.pour.path.points.size }

fn paint_dabs(pen: Pen, step: Step, count: Int, color: Str) {
  pen.stroke_style = color
  pen.line_width = 2 * step.pour.radius
  scenery.trace(pen, step.pour.path.points[..count])
  pen.stroke()
}

// A fill's rows overlap, so its route is drawn thin enough to follow.
fn paint_route(pen: Pen, step: Step) {
  pen.stroke_style = route
  pen.line_width = if step.pour.is_fill { 14 } else { 2 * step.pour.radius }
  scenery.trace(pen, step.pour.path.points)
  pen.stroke()
}

fn paint_ring(pen: Pen, step: Step, time: Int) {
  nozzle = stages.nozzle(step, time)
  scenery.circle(pen, nozzle.x, nozzle.y, step.pour.radius + 45)
  for (color, width) in [("#171515", 34), ("#6fe3ff", 18)] {
    pen.stroke_style = color
    pen.line_width = width
    pen.stroke()
  }
}
