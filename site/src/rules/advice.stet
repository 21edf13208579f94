// The ways in which a pancake will fall short of its drawing.
import ./grid
import ./griddle { Griddle }
import ./heat { Heat }
import ./pour { Pour }
import ./shade { Shade }
import ./timeline { Timeline }

// The shades that take so long to pour, with those after them, that some of their batter reaches
// the next shade. For the darkest, that's when it begins to burn.
pub fn overcooked(timeline: Timeline, heat: Heat) -> List<Shade> {
  Shade.all.filter(shade => {
    timeline.steps.any(
      step => step.pour.shade == shade and timeline.flip_at - step.start >= too_long(shade, heat)
    )
  })
}

fn too_long(shade: Shade, heat: Heat) -> Int {
  match shade {
    :dark => heat.cook_time(:dark) * 3 / 2
    :brown => heat.cook_time(:dark)
    :golden => heat.cook_time(:brown)
    :pale => heat.cook_time(:golden)
  }
}

// How many strokes land on darker batter all along their length.
pub fn count_hidden(timeline: Timeline, griddle: Griddle) -> Int {
  timeline.steps.count(
    step => step.pour.source is :stroke(_) and is_hidden(step.pour, timeline, griddle)
  )
}

fn is_hidden(pour: Pour, timeline: Timeline, griddle: Griddle) -> Bool {
  pour.path.points.all(point => {
    griddle.shade_at(grid.cell_at(point), timeline) is some(shown)
      and shown.is_darker_than(pour.shade)
  })
}
