// One squeeze of the bottle.
import ./drawing { Stroke }
import ./filling
import ./geometry { Point, millimeter }
import ./path { Path, starts_by_tracing, traces }
import ./shade { Shade }

// The width of a squeeze bottle's line, in millimeters.
pub type LineWidth = Int where 3 <= it <= 8

// How far batter spreads from the nozzle. It goes furthest when the bottle is squeezed hard.
pub type Radius = Int where 15 <= it <= hard_squeeze

pub const hard_squeeze = 7 * millimeter

// Why it's poured. A stroke is known by its position in the drawing.
pub type Source = stroke(Int) | backing | bridge | test_bar

pub data Pour { source: Source, shade: Shade, path: Path, radius: Radius, is_fill: Bool = false }

// Widens a stroke to the bottle's line, and mirrors it.
pub fn Pour.of_stroke(position: Int, stroke: Stroke, width: LineWidth) -> Pour {
  claim result.source == :stroke(position) and result.is_true_to(stroke, width)

  radius = width * millimeter / 2
  corners = stroke.points.map(point => point.mirrored())
  path = if stroke.is_filled { filling.filled(corners, radius) } else { Path.through(corners) }
  Pour { source: :stroke(position), shade: stroke.shade, path, radius, is_fill: stroke.is_filled }
}

// A line is traced once from end to end. A patch is traced once round, and the rest of its path
// is the filling, which is only tested.
pub spec fn Pour.is_true_to(self, stroke: Stroke, width: LineWidth) -> Bool {
  mirror_image = stroke.points.map(drawn => Point { x: -drawn.x, y: drawn.y })
  is_traced = if stroke.is_filled {
    starts_by_tracing(@path.points, mirror_image + [mirror_image[0]])
  } else {
    traces(@path.points, mirror_image)
  }

  @shade == stroke.shade
    and 2 * @radius == width * millimeter
    and @is_fill == stroke.is_filled
    and is_traced
    and every drawn in stroke.points { @path.points.has(Point { x: -drawn.x, y: drawn.y }) }
}
