// What the pictures share. Everything is drawn in the pan's own units. The pan itself is in
// style.css, which saves painting it for every frame.
import browser
import math { tau }
import ../rules/geometry { Point, millimeter, pan_radius }
import ../rules/grid

pub type Pen = CanvasRenderingContext2D

// How far a picture of the pan or the plate reaches from its middle.
pub const pan_reach = pan_radius + 10 * millimeter

// Wipes a canvas, and scales it to show `reach` each way from its middle.
pub fn fresh_pen(canvas: HTMLCanvasElement, reach: Int) -> Pen? {
  pen = try canvas.get_context("2d")
  pen.reset()
  half = F64(canvas.width) / 2.0
  pen.set_transform(half / F64(reach), 0, 0, half / F64(reach), half, half)
  pen.line_cap = :round
  pen.line_join = :round
  pen
}

pub fn circle(pen: Pen, x: Int, y: Int, radius: Int) {
  pen.begin_path()
  pen.arc(x, y, radius, 0, tau)
}

// Begins a path through the points. A single point makes a dot when it's stroked.
pub fn trace(pen: Pen, points: [Point]) {
  pen.begin_path()
  first = points.first() else return
  pen.move_to(F64(first.x) + 0.1, first.y)
  for point in points { pen.line_to(point.x, point.y) }
}

// A canvas measures shadows in its own pixels, whatever its scale.
pub fn cast_shadow(pen: Pen, height: F64, color: Str) {
  pixels = height * F64(pen.canvas.width) / F64(2 * pan_reach)
  pen.shadow_color = color
  pen.shadow_blur = 1.4 * pixels
  pen.shadow_offset_x = 0.4 * pixels
  pen.shadow_offset_y = 0.8 * pixels
}

pub fn plate(pen: Pen) {
  pen.save()
  cast_shadow(pen, 30.0, "rgb(50 30 10 / 0.35)")
  pen.fill_style = "#f7f5ef"
  circle(pen, 0, 0, pan_radius + 30)
  pen.fill()
  pen.restore()

  glaze = pen.create_radial_gradient(-200, -300, 100, 0, 0, pan_radius)
  glaze.add_color_stop(0, "#6f9fb0")
  glaze.add_color_stop(0.8, "#52859a")
  glaze.add_color_stop(1, "#3c6a80")
  pen.fill_style = glaze
  circle(pen, 0, 0, pan_radius - 50)
  pen.fill()
  pen.stroke_style = "#52859a"
  pen.line_width = 14
  pen.set_line_dash([0, 43])
  circle(pen, 0, 0, pan_radius - 10)
  pen.stroke()
  pen.set_line_dash([0; 0])
}

// A squeeze bottle, leaning away with its nozzle on a point.
pub fn bottle(pen: Pen, tip: Point) {
  pen.save()
  pen.translate(tip.x, tip.y)
  pen.rotate(0.9)
  cast_shadow(pen, 40.0, "rgb(0 0 0 / 0.4)")
  pen.fill_style = "#f4efe4"
  pen.begin_path()
  pen.round_rect(-70, -430, 140, 280, 45)
  pen.fill()
  pen.fill_style = "#d8432c"
  pen.begin_path()
  pen.round_rect(-58, -170, 116, 55, 14)
  for (x, y) in [(-28, -120), (28, -120), (8, 0), (-8, 0), (-28, -120)] { pen.line_to(x, y) }
  pen.fill()
  pen.restore()
}

// Draws a picture that has a pixel for each of the griddle's cells.
pub fn batter(pen: Pen, height: F64, paint: pure fn(edit [u8]) uses nothing) {
  image = ImageData(grid.side, grid.side)
  image.data.update(paint)
  sheet = OffscreenCanvas(grid.side, grid.side)
  (sheet.get_context("2d") else return).put_image_data(image, 0, 0)

  width = F64(grid.side * grid.cell_size)
  pen.save()
  cast_shadow(pen, height, "rgb(20 12 6 / 0.55)")
  pen.draw_image(sheet, -width / 2.0, -width / 2.0, width, width)
  pen.restore()
}
