// The ways in which a pancake will fall short of its drawing.
import ./grid { Cell }
import ./griddle { Griddle, covers, is_first_pour }
import ./heat { Heat }
import ./pour { Pour }
import ./shade { Shade }
import ./timeline { Timeline }

// With fewer than three bars from pale to dark, a shade has less than a bar to itself.
pub fn is_too_hot(heat: Heat) -> Bool { heat.dark_bar - heat.pale_bar < 3 }

// The shades that take so long to pour, with those after them, that some of their batter reaches
// the next shade. For the darkest, that's when it begins to burn.
pub fn overcooked(timeline: Timeline, heat: Heat) -> List<Shade> {
  claim every shade: Shade {
    result.has(shade) == any step in timeline.steps {
      step.pour.shade == shade and is_too_far(shade, timeline.flip_at - step.start, heat)
    }
  }

  Shade.all.filter(shade => {
    timeline.steps.any(
      step => step.pour.shade == shade and timeline.flip_at - step.start >= too_long(shade, heat)
    )
  })
}

// Batter that has cooked this long has reached a darker shade, or had half as long again as dark.
pub spec fn is_too_far(shade: Shade, cooked: Int, heat: Heat) -> Bool {
  2 * cooked >= 3 * heat.cook_time(:dark) or any darker: Shade {
    darker.is_darker_than(shade) and cooked >= heat.cook_time(darker)
  }
}

fn too_long(shade: Shade, heat: Heat) -> Int {
  claim every cooked: Int { (cooked >= result) == is_too_far(shade, cooked, heat) }

  match shade {
    :dark => heat.cook_time(:dark) * 3 / 2
    :brown => heat.cook_time(:dark)
    :golden => heat.cook_time(:brown)
    :pale => heat.cook_time(:golden)
  }
}

// At the flip, each cell has had its shade's time, less the second that batter takes to spread.
// None has gone on to the next shade, unless the cook was warned.
pub proof fn each_cell_reaches_its_shade(
  timeline: Timeline,
  heat: Heat,
  griddle: Griddle,
  cell: Cell,
) {
  require timeline.gives_time_for(heat) and griddle.is_poured_from(timeline)

  spec cooked = timeline.flip_at - griddle.arrivals[cell]
  claim if griddle.shade_at(cell, timeline) is some(shade) {
    cooked > heat.cook_time(shade) - 1000
      and if is_too_far(shade, cooked, heat) { overcooked(timeline, heat).has(shade) }
  }
}

// That goes for the guide's pancake too, whatever its times: a cell belongs to the first of the
// plan's pours that covers it, and darker batter still gets there first.
pub proof fn real_times_keep_the_shades(
  plan: Timeline,
  real: Timeline,
  griddle: Griddle,
  cell: Cell,
) {
  require real.has_pours_of(plan) and griddle.is_poured_from(real)
  claim is_first_pour(griddle.owner(cell), plan.steps, cell)
  claim if plan.is_darkest_first() { real.is_darkest_first() }
}

// How many strokes land on darker batter all along their length.
pub fn count_hidden(timeline: Timeline, griddle: Griddle) -> Int {
  claim if griddle.is_poured_from(timeline) and timeline.is_darkest_first() {
    result == timeline.steps.count(
      step => step.pour.source is :stroke(_) and lands_on_darker(step.pour, timeline)
    )
  }

  timeline.steps.count(
    step => step.pour.source is :stroke(_) and is_hidden(step.pour, timeline, griddle)
  )
}

spec fn lands_on_darker(pour: Pour, timeline: Timeline) -> Bool {
  every point in pour.path.points {
    any step in timeline.steps {
      step.pour.shade.is_darker_than(pour.shade) and covers(step.pour, grid.cell_at(point))
    }
  }
}

fn is_hidden(pour: Pour, timeline: Timeline, griddle: Griddle) -> Bool {
  claim if griddle.is_poured_from(timeline) and timeline.is_darkest_first() {
    result == lands_on_darker(pour, timeline)
  }

  pour.path.points.all(point => {
    griddle.shade_at(grid.cell_at(point), timeline) is some(shown)
      and shown.is_darker_than(pour.shade)
  })
}
