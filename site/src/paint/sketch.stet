// The drawing as it looks on paper.
import browser
import ../rules/drawing { Stroke, pencil_width }
import ../rules/geometry { millimeter, paper_radius }
import ../rules/pour { LineWidth }
import ../rules/shade { Shade }
import ./colors
import ./scenery { Pen }

// There's a margin, so that a line along the paper's edge shows whole.
pub const reach = paper_radius + 5 * millimeter

// Darker strokes go on top, since they'll be poured first and so are the ones that will show.
pub fn paint(pen: Pen, strokes: [Stroke], line_width: LineWidth) {
  for shade in reverse Shade.all {
    pen.stroke_style = colors.of_shade(shade).css()
    pen.fill_style = colors.of_shade(shade).css()
    for stroke in strokes {
      if stroke.shade == shade { paint_stroke(pen, stroke, line_width) }
    }
  }
}

// A faint band round the pencil's line shows how wide the batter will be.
fn paint_stroke(pen: Pen, stroke: Stroke, line_width: LineWidth) {
  scenery.trace(pen, stroke.points)
  if stroke.is_filled { pen.close_path() }
  pen.global_alpha = 0.25
  pen.line_width = line_width * millimeter
  pen.stroke()
  pen.global_alpha = 1
  pen.line_width = pencil_width
  pen.stroke()
  if stroke.is_filled { pen.fill() }
}
