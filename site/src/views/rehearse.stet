// Plays the pouring order on the simulated griddle, much faster than life.
import browser
import icons { Icon }
import ../paint/rehearsal
import ../paint/scenery
import ../rules/heat { second }
import ../rules/playhead { Playhead }
import ../rules/stages
import ../rules/wording { clock }
import ../state/kitchen
import ../state/screens
import ./order { Order }

var playhead = Playhead {}
var is_playing = false

live flip_at = kitchen.plan.flip_at

fn jump_to(place: Playhead) { (@playhead, @is_playing) = (place, false) }

fn play_or_pause() {
  if @playhead.is_over() { @playhead = Playhead {} }
  @is_playing = not @is_playing
}

pub view RehearseScreen() {
  task start_over {
    restart on kitchen.plan

    @playhead = Playhead {}
    @is_playing = not Window.matches_media("(prefers-reduced-motion: reduce)")
  }

  task play {
    run while @is_playing

    var last_frame = await Window.next_frame()
    while not @playhead.is_over() {
      now = await Window.next_frame()

      // A hidden tab gets no frames, so a long gap counts as a short one.
      @playhead = @playhead.after(min(now - last_frame, 250.0), kitchen.stages)
      last_frame = now
    }

    @is_playing = false
  }

  <div class="spread">
    <section><Pan/><Player/></section>
    <section>
      <h2>"The pouring order"</h2>
      <p class="muted">
        "You pour a mirror image, darkest first. Here the browning shows through the batter, "
        "but on your stove it stays hidden until the flip."
      </p>
      <Order
        stages={kitchen.stages}
        current={stages.position_at(kitchen.stages, @playhead.time)}
        on.choose={jump_to(Playhead.at_end_of(value))}
      />
      <button class="primary large" on.click={screens.move_on_to(:cook)}>
        "Take it to the stove"<Icon name={icons.arrow_right}/>
      </button>
    </section>
  </div>
}

view Player() {
  <div class="player">
    <button on.click={play_or_pause()}>
      if @is_playing {
        <Icon name={icons.pause}/>"Pause"
      } else if @playhead.is_over() {
        <Icon name={icons.rotate_ccw}/>"Replay"
      } else {
        <Icon name={icons.play}/>"Play"
      }
    </button>
    <input
      type="range"
      aria-label="Time on the griddle"
      min="0"
      max={@flip_at.ceil_div(second)}
      value={@playhead.time.ceil_div(second)}
      on.input={jump_to(Playhead.at(value * second, @flip_at))}
    />
    <output aria-live="off">"{clock(@playhead.time)} of {clock(@flip_at)}"</output>
  </div>
}

view Pan() {
  var canvas: HTMLCanvasElement? = none

  task paint {
    restart on @canvas, kitchen.pancake, @playhead

    pen = scenery.fresh_pen(@canvas else return, scenery.pan_reach) else return
    pancake = kitchen.pancake else return
    if @playhead.turn > 0.0 {
      rehearsal.paint_flipping(pen, pancake, @playhead.turn)
    } else {
      rehearsal.paint_cooking(pen, pancake, kitchen.plan, @playhead.time)
    }
  }

  <div class="pan">
    <canvas
      width="960"
      height="960"
      role="img"
      aria-label="The simulated griddle"
      on.mount={@canvas = element}
    ></canvas>
  </div>
}
