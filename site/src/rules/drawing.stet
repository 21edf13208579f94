// What the cook has drawn, the way round that it should look on the plate.
import json { Json }
import ./geometry { Point, millimeter }
import ./shade { Shade }

// How wide a line is on the paper, whatever the bottle.
pub const pencil_width = 2 * millimeter

pub type Points = List<Point> where not it.is_empty()

// A stroke that `is_filled` is a patch, which covers all that its points go round.
pub data Stroke is Json { shade: Shade, points: Points, is_filled: Bool = false }

pub data Drawing is Json { strokes: List<Stroke> = [] }

// A removal names strokes and not their positions, since another tab may change the drawing.
pub type Change = add(Stroke) | remove(List<Stroke>)

pub fn Drawing.after(self, change: Change) -> Drawing {
  match change {
    :add(stroke) => Drawing { strokes: @strokes + [stroke] }
    :remove(erased) => Drawing { strokes: @strokes.filter(stroke => not erased.has(stroke)) }
  }
}
