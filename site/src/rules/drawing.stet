// What the cook has drawn, the way round that it should look on the plate.
import json { Json }
import ./geometry { Point }
import ./shade { Shade }

pub type Points = List<Point> where not it.is_empty()

// A stroke that `is_filled` is a patch, which covers all that its points go round.
pub data Stroke is Json { shade: Shade, points: Points, is_filled: Bool = false }

pub data Drawing is Json { strokes: List<Stroke> = [] }
