import browser
import ../paint/pattern
import ../paint/scenery
import ../rules/stages { Stage }
import ../rules/timeline { Timeline }

pub view Pattern(timeline: Timeline, stages: List<Stage>, time: Int) {
  var canvas: HTMLCanvasElement? = none

  task paint {
    restart on @canvas, timeline, time

    pen = scenery.fresh_pen(@canvas else return, scenery.pan_reach) else return
    pattern.paint(pen, timeline, stages, time)
  }

  <div class="pan">
    <canvas
      width="1120"
      height="1120"
      role="img"
      aria-label="The pattern to pour"
      on.mount={@canvas = element}
    ></canvas>
  </div>
}
