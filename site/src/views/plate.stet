// The finished pancake, picture side up. It's on a plate, unless its back is still cooking.
import browser
import ../paint/pancake { Pancake }
import ../paint/scenery

pub view Plate(label: Str, pancake: Frozen<Pancake>?, is_in_pan: Bool = false) {
  var canvas: HTMLCanvasElement? = none

  task paint {
    restart on @canvas, pancake, is_in_pan

    pen = scenery.fresh_pen(@canvas else return, scenery.pan_reach) else return
    if not is_in_pan { scenery.plate(pen) }
    cooked = pancake else return
    scenery.batter(pen, 22.0, (edit pixels) => cooked.paint_flipped(edit pixels))
  }

  <div class.pan={is_in_pan}>
    <canvas
      width="840"
      height="840"
      role="img"
      aria-label={label}
      on.mount={@canvas = element}
    ></canvas>
  </div>
}
