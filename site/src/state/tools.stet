// The tool that's in the cook's hand, and the gesture that it's in the middle of.
import ../rules/drawing { Change, Stroke }
import ../rules/eraser
import ../rules/geometry { Point, millimeter }
import ../rules/shade { Shade }
import ./kitchen
import ./sketchbook

// Leaving out smaller moves takes the tremble out of a line.
const least_move = 2 * millimeter

pub table Tool | label: Str | hint: Str {
  line         | "Line"     | "Drag to draw a line, or tap for a dot."
  patch        | "Patch"    | "Draw round an area to fill it in."
  eraser       | "Eraser"   | "Touch a stroke to remove it."
}

// `pointer` tells this finger from any other that touches the paper meanwhile.
data Gesture { pointer: Int, last: Point, change: Change }

pub var shade = Shade.dark
pub var tool = Tool.line
var gesture: Gesture? = none

// The drawing as it will be if the gesture ends now.
pub live strokes = match @gesture {
  some(held) => sketchbook.drawing.after(held.change).strokes
  none => sketchbook.drawing.strokes
}

pub fn choose_tool(chosen: Tool) { @tool = chosen }

pub fn choose_shade(chosen: Shade) {
  @shade = chosen
  if @tool == :eraser { @tool = :line }
}

pub fn press(pointer: Int, point: Point) {
  if @gesture is not none { return }
  change: Change = match @tool {
    :eraser => :remove(strokes_along(point, point))
    :line | :patch => :add(Stroke { shade: @shade, points: [point], is_filled: @tool == :patch })
  }

  @gesture = Gesture { pointer, last: point, change }
}

pub fn move(pointer: Int, point: Point) {
  edit held = @gesture else return
  if held.pointer != pointer or held.last.distance(point) < F64(least_move) { return }
  match edit held.change {
    :add(stroke) => stroke.points.push(point)
    :remove(erased) => erased += strokes_along(held.last, point).filter(it => not erased.has(it))
  }

  held.last = point
}

pub fn release(pointer: Int) {
  held = @gesture else return
  if held.pointer != pointer { return }
  sketchbook.apply(held.change)
  @gesture = none
}

pub fn interrupt(pointer: Int) {
  if @gesture?.pointer == pointer { cancel() }
}

pub fn cancel() { @gesture = none }

fn strokes_along(from: Point, to: Point) -> List<Stroke> {
  drawn = sketchbook.drawing.strokes
  eraser.strokes_along(drawn, kitchen.settings.line_width, from, to)
    .map(position => drawn[position])
}
