// The finished pancake, flipped onto a plate.
import browser
import ../paint/pancake { Pancake }
import ../paint/scenery

pub view Plate(label: Str, pancake: Frozen<Pancake>?) {
  var canvas: HTMLCanvasElement? = none

  task paint {
    restart on @canvas, pancake

    pen = scenery.fresh_pen(@canvas else return, scenery.pan_reach) else return
    scenery.plate(pen)
    cooked = pancake else return
    scenery.batter(pen, 22.0, (edit pixels) => cooked.paint_flipped(edit pixels))
  }

  <canvas
    width="840"
    height="840"
    role="img"
    aria-label={label}
    on.mount={@canvas = element}
  ></canvas>
}
