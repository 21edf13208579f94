// Turns a drawing into a pouring order. The claims here are the page's promises.
import ./advice { is_too_far, overcooked }
import ./drawing { Drawing }
import ./joining
import ./piece { is_one_piece, order_is_ignored }
import ./pour { LineWidth, Pour }
import ./settings { Settings }
import ./timeline { Order, Step, Timeline }

pub fn schedule(drawing: Drawing, settings: Settings) -> Timeline {
  spec poured = result.steps.map(step => step.pour)
  claim result.is_darkest_first()
  claim is_poured_once(drawing, poured) and are_as_chosen(drawing, settings, poured)
  claim is_one_piece(poured)
  claim keeps_turns(drawing, poured)

  // Nothing is flipped before it has had the time to reach its shade.
  claim result.gives_time_for(settings.heat)

  // And nothing cooks for longer than that, unless the next pour follows straight on.
  claim every i, step in result.steps {
    result.flip_at - step.end == settings.heat.cook_time(step.pour.shade)
      or result.steps.get(i + 1)?.start == step.end + 1500
  }

  pours = pouring_order(drawing, settings)
  orders = pours.map(pour => Order { pour, cook_time: settings.heat.cook_time(pour.shade) })
  Timeline.of(orders, settings.pace)
}

// The backing has had the chosen shade's time by the flip, and goes no further without a warning.
// It never buries a stroke that's as dark as it is.
pub proof fn a_backing_has_its_shade(drawing: Drawing, settings: Settings, step: Step) {
  spec shade = settings.backing_shade
  claim if schedule(drawing, settings) returns timeline
      and timeline.steps.has(step)
      and step.pour.source == :backing {
    timeline.flip_at - step.end >= settings.heat.cook_time(shade)
      and (if is_too_far(shade, timeline.flip_at - step.start, settings.heat) {
        overcooked(timeline, settings.heat).has(shade)
      })
      and every other in timeline.steps {
        if other.pour.source is :stroke(_) and not shade.is_darker_than(other.pour.shade) {
          other.end < step.start
        }
      }
  }
}

spec fn is_poured_once(drawing: Drawing, pours: [Pour]) -> Bool {
  every position in 0..drawing.strokes.size {
    pours.count(pour => pour.source == :stroke(position)) == 1
  }
}

// A stroke is poured in its own shade, widened and mirrored. A backing has the shade that was
// chosen, and lace has none. Anything else is a pale bridge.
spec fn are_as_chosen(drawing: Drawing, settings: Settings, pours: [Pour]) -> Bool {
  every pour in pours {
    match pour.source {
      :stroke(position) => 0 <= position < drawing.strokes.size
        and pour.is_true_to(drawing.strokes[position], settings.line_width)
      :backing => pour.shade == settings.backing_shade and settings.backing != :lace
      :bridge => pour.shade == :pale
      :test_bar => false
    }
  }
}

// Within a shade, strokes go in the order that they were drawn, then backings, and then bridges.
spec fn keeps_turns(drawing: Drawing, pours: [Pour]) -> Bool {
  every later in 0..pours.size {
    every earlier in 0..later {
      if pours[earlier].shade == pours[later].shade {
        turn_of(pours[earlier], drawing) <= turn_of(pours[later], drawing)
      }
    }
  }
}

spec fn turn_of(pour: Pour, drawing: Drawing) -> Int {
  match pour.source {
    :stroke(position) => position
    :backing => drawing.strokes.size
    :bridge | :test_bar => drawing.strokes.size + 1
  }
}

// The sort is stable, so strokes of one shade stay in the order that they were drawn.
fn pouring_order(drawing: Drawing, settings: Settings) -> List<Pour> {
  claim is_poured_once(drawing, result) and are_as_chosen(drawing, settings, result)
  claim is_one_piece(result)
  claim keeps_turns(drawing, result)
  claim every later in 0..result.size {
    every earlier in 0..later {
      not result[later].shade.is_darker_than(result[earlier].shade)
    }
  }

  strokes = stroke_pours(drawing, settings.line_width)
  backed = strokes + settings.backing.pours_behind(strokes, settings.backing_shade)
  joined = backed + joining.bridges_for(backed, settings.backing.bridge_radius)
  prove is_poured_once(drawing, joined)
  spec unsorted = joined
  ordered = joined.sorted_by(pour => -pour.shade.darkness)
  proof order_is_ignored(unsorted, ordered)
  ordered
}

fn stroke_pours(drawing: Drawing, width: LineWidth) -> List<Pour> {
  claim is_poured_once(drawing, result)
  claim result.size == drawing.strokes.size
  claim every position, pour in result {
    pour.source == :stroke(position) and pour.is_true_to(drawing.strokes[position], width)
  }

  var pours = List<Pour>()
  for position, stroke in drawing.strokes { pours.push(Pour.of_stroke(position, stroke, width)) }
  pours
}
