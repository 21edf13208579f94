// The round sheet that the cook draws on.
import browser
import ../paint/scenery
import ../paint/sketch
import ../rules/geometry { Point }
import ../state/kitchen
import ../state/nib
import ../state/tools
import ../state/tracing

fn point_of(event: PointerEvent) -> Point {
  scale = 2.0 * F64(sketch.reach) / event.width
  Point.on_paper((event.x - event.width / 2.0) * scale, (event.y - event.height / 2.0) * scale)
}

fn percent(coordinate: Int) -> F64 { 50.0 + 50.0 * F64(coordinate) / F64(sketch.reach) }

// On a Mac, a click with Control held opens a menu, and is never let go.
fn is_plain_press(event: PointerEvent) -> Bool { event.button == 0 and not event.ctrl }

pub view Paper() {
  var canvas: HTMLCanvasElement? = none

  // If the paper went away during a stroke, it never heard the pointer lift.
  task start_afresh { tools.cancel() }

  task paint {
    restart on @canvas, tools.strokes, kitchen.settings.line_width

    pen = scenery.fresh_pen(@canvas else return, sketch.reach) else return
    sketch.paint(pen, tools.strokes, kitchen.settings.line_width)
  }

  <div class="paper">
    if tracing.photo is some(photo) {
      <img file={photo} alt="The photo to trace"/>
    } else if tools.strokes.is_empty() {
      <p>"Draw here, the right way round."</p>
    }
    <canvas
      width="1150"
      height="1150"
      role="img"
      aria-label="Your drawing"
      on.mount={@canvas = element}
      on.pointerdown={if is_plain_press(event) { tools.press(event.id, point_of(event)) }}
      on.pointermove={tools.move(event.id, point_of(event))}
      on.pointerup={tools.release(event.id)}
      on.pointercancel={tools.interrupt(event.id)}
    ></canvas>
    <div
      class="nib"
      role="application"
      tabindex="0"
      aria-label="Draw with the keyboard"
      aria-description={nib.hint}
      style.left="{percent(nib.place.x)}%"
      style.top="{percent(nib.place.y)}%"
      on.focus={nib.take_focus()}
      on.blur={nib.lose_focus()}
      on.keydown={nib.press(event)}
    ></div>
  </div>
}
