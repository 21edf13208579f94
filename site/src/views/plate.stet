// The finished pancake, flipped onto a plate.
import browser
import ../paint/scenery
import ../state/kitchen

pub view Plate() {
  var canvas: HTMLCanvasElement? = none

  task paint {
    restart on @canvas, kitchen.pancake

    pen = scenery.fresh_pen(@canvas else return, scenery.pan_reach) else return
    scenery.plate(pen)
    pancake = kitchen.pancake else return
    scenery.batter(pen, 22.0, (edit pixels) => pancake.paint_flipped(edit pixels))
  }

  <canvas
    width="840"
    height="840"
    role="img"
    aria-label="The likely pancake"
    on.mount={@canvas = element}
  ></canvas>
}
