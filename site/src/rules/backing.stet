// The batter that's flooded over a picture, behind its lines.
import json { Json }
import math { tau }
import ./filling
import ./geometry { Bounds, Point, millimeter }
import ./pour { Pour, Radius, hard_squeeze }
import ./shade { Shade }
import ./silhouette

pub table Backing | label: Str | bridge_radius: Radius | hint: Str {
  cutout          | "Cut-out"  | hard_squeeze          | "The backing fills your outline."
  round           | "Round"    | hard_squeeze          | "The picture is set in a round pancake."
  lace            | "Lace"     | 4 * millimeter        | "Just your lines, and the bridges that hold them."
}

pub Backing is Json

pub type BackingShade = Shade where it != :dark

pub const backing_shades: List<BackingShade> = [:pale, :golden, :brown]

pub fn Backing.pours_behind(self, strokes: [Pour], shade: BackingShade) -> List<Pour> {
  claim every pour in result { pour.source == :backing and pour.shade == shade }
  claim if self == :lace { result.is_empty() }

  points = strokes.flat_map(pour => pour.path.points)
  if points.is_empty() { return [] }
  outlines: List<List<Point>> = match self {
    :cutout => silhouette.outlines(points)
    :round => [circle_round(points)]
    :lace => []
  }

  outlines.map(outline => Pour {
    source: :backing,
    shade,
    path: filling.filled(outline, hard_squeeze),
    radius: hard_squeeze,
    is_fill: true,
  })
}

// Where the circle would leave the paper, it follows the paper's edge.
fn circle_round(points: [Point]) -> List<Point> {
  bounds = Bounds.of(points)
  center = Point { x: (bounds.left + bounds.right) / 2, y: (bounds.top + bounds.bottom) / 2 }
  radius = points.map(point => point.distance(center)).max() else 0.0
  corner_count = 90
  List.filled_by(corner_count, i => {
    angle = tau * F64(i) / F64(corner_count)
    Point.on_paper(F64(center.x) + radius * angle.sin(), F64(center.y) - radius * angle.cos())
  })
}
