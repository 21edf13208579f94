// The tool that's in the cook's hand, and the stroke that it's in the middle of.
import ../rules/drawing { Stroke }
import ../rules/geometry { Point, millimeter }
import ../rules/shade { Shade }
import ./sketchbook

// Leaving out smaller moves takes the tremble out of a line.
const least_move = 2 * millimeter

pub table Tool | label: Str | hint: Str {
  line         | "Line"     | "Drag to draw a line, or tap for a dot."
  patch        | "Patch"    | "Draw round an area to fill it in."
}

// `pointer` tells this finger from any other that touches the paper meanwhile.
data Gesture { pointer: Int, stroke: Stroke }

pub var shade = Shade.dark
pub var tool = Tool.line
var gesture: Gesture? = none

pub live unfinished = @gesture?.stroke

pub fn choose_shade(chosen: Shade) { @shade = chosen }
pub fn choose_tool(chosen: Tool) { @tool = chosen }

pub fn press(pointer: Int, point: Point) {
  if @gesture is not none { return }
  stroke = Stroke { shade: @shade, points: [point], is_filled: @tool == :patch }
  @gesture = Gesture { pointer, stroke }
}

pub fn move(pointer: Int, point: Point) {
  if edit @gesture is some(gesture) and gesture.pointer == pointer {
    if gesture.stroke.end().distance(point) >= F64(least_move) { gesture.stroke.points.push(point) }
  }
}

pub fn release(pointer: Int) {
  if @gesture is some(gesture) and gesture.pointer == pointer {
    sketchbook.add(gesture.stroke)
    @gesture = none
  }
}

pub fn cancel(pointer: Int) {
  if @gesture?.pointer == pointer { @gesture = none }
}
