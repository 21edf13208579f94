// Plays the pouring order on the simulated griddle, much faster than life.
import browser
import icons { Icon }
import ../paint/rehearsal
import ../paint/scenery
import ../rules/heat { second }
import ../rules/stages
import ../rules/wording { clock }
import ../state/kitchen
import ../state/screens
import ./order { Order }

const pouring_speed = 10.0
const waiting_speed = 45.0

// How long the flip takes on the screen, in milliseconds.
const flip_time = 1100.0

pub view RehearseScreen() {
  var time = 0
  var turn = 0.0
  var is_playing = not Window.matches_media("(prefers-reduced-motion: reduce)")
  live flip_at = kitchen.timeline.flip_at
  live position = stages.position_at(kitchen.stages, @time)

  fn go_to(moment: Int) {
    @is_playing = false
    @time = min(moment, @flip_at)
    @turn = if @time == @flip_at { 1.0 } else { 0.0 }
  }

  fn advance(elapsed: F64) {
    stage = kitchen.stages[@position else 0]
    if stage.job == :flip {
      @turn = min(@turn + elapsed / flip_time, 1.0)
      @is_playing = @turn < 1.0
    } else {
      speed = if stage.job == :wait { waiting_speed } else { pouring_speed }
      (@time, @turn) = (min(@time + (elapsed * speed).to_int_clamped(), stage.end), 0.0)
    }
  }

  fn play_or_pause() {
    if @turn == 1.0 { go_to(0) }
    @is_playing = not @is_playing
  }

  task play {
    run while @is_playing

    var last_frame = await Window.next_frame()
    loop {
      now = await Window.next_frame()

      // A hidden tab gets no frames, so a long gap counts as a short one.
      advance(min(now - last_frame, 250.0))
      last_frame = now
    }
  }

  <div class="spread">
    <section>
      <Pan time={@time} turn={@turn}/>
      <div class="player">
        <button on.click={play_or_pause()}>
          if @is_playing {
            <Icon name={icons.pause}/>"Pause"
          } else if @turn == 1.0 {
            <Icon name={icons.rotate_ccw}/>"Replay"
          } else {
            <Icon name={icons.play}/>"Play"
          }
        </button>
        <input
          type="range"
          aria-label="Time on the griddle"
          min="0"
          max={@flip_at.ceil_div(second)}
          value={@time.ceil_div(second)}
          on.input={go_to(value * second)}
        />
        <output aria-live="off">"{clock(@time)} of {clock(@flip_at)}"</output>
      </div>
    </section>
    <section>
      <h2>"The pouring order"</h2>
      <p class="muted">
        "You pour a mirror image, darkest first. Here the browning shows through the batter, but on your stove it stays hidden until the flip."
      </p>
      <Order
        stages={kitchen.stages}
        current={@position}
        on.choose={go_to(value.end - if value.job == :flip { 0 } else { 1 })}
      />
      <button class="primary large" on.click={screens.move_on_to(:cook)}>
        "Take it to the stove"<Icon name={icons.arrow_right}/>
      </button>
    </section>
  </div>
}

view Pan(time: Int, turn: F64) {
  var canvas: HTMLCanvasElement? = none

  task paint {
    restart on @canvas, kitchen.pancake, time, turn

    pen = scenery.fresh_pen(@canvas else return, scenery.pan_reach) else return
    pancake = kitchen.pancake else return
    if turn > 0.0 {
      rehearsal.paint_flipping(pen, pancake, turn)
    } else {
      rehearsal.paint_cooking(pen, pancake, kitchen.timeline, time)
    }
  }

  <div class="pan">
    <canvas
      width="960"
      height="960"
      role="img"
      aria-label="The simulated griddle"
      on.mount={@canvas = element}
    ></canvas>
  </div>
}
