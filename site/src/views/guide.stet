// The timed guide, which fills the window and can be read from across a stove.
import icons { Icon }
import widgets/dialog
import ../rules/wording { clock, listed }
import ../state/attention
import ../state/focus
import ../state/pressing
import ../state/stove
import ./pattern { Pattern }
import ./plate { Plate }

live drawn_at = stove.run.drawn_at(stove.guide_timeline, stove.plan)

pub view Guide() {
  <main
    class="guide dark"
    class.flipped={stove.is_flipped}
    class.waits={stove.offers_poured}
    on.keydown={pressing.ignore_held_enter(event)}
  >
    // The pattern works as a larger Poured.
    <div
      class="picture"
      role="presentation"
      on.pointerdown={pressing.down_on_poured(event)}
      on.pointerup={pressing.up_on_poured(event)}
      on.click={pressing.click_poured(event)}
    >
      if stove.is_flipped {
        <Plate
          label="The likely pancake"
          pancake={stove.pancake}
          is_in_pan={stove.cue.signal == :flip}
        />
      } else {
        <Pattern timeline={stove.plan} stages={stove.stages} time={@drawn_at}/>
      }
    </div>
    <section>
      <h1 aria-live="assertive">
        if stove.is_paused { "Paused" } else { {stove.cue.headline} }
      </h1>
      <p class="figure" role="timer" style.--letters={max(stove.cue.figure.size, 1)}>
        {stove.cue.figure}
      </p>
      <p class="hint">
        if stove.is_paused {
          "The pan isn't paused, so lift it off the heat if you'll be long."
        } else {
          {stove.cue.hint}
        }
      </p>
      <Warning/>
      <Progress/>
      if stove.offers_poured { <Poured/> }
      <Controls/>
    </section>
    <div class="silence" role="status">
      if attention.is_silenced { <p>"Touch the screen or press a key for sound"</p> }
    </div>
  </main>
}

view Warning() {
  live shades = stove.overcooked.map(shade => Text(shade.name))

  <div class="too-far" role="alert">
    if not @shades.is_empty() { <p>"Cooking too far: {listed(@shades)}"</p> }
  </div>
}

view Progress() {
  live flip_at = stove.guide_timeline.flip_at
  live time = (if stove.run.phase is :under_way | :pouring(_) {
    stove.run.time
  } else {
    @drawn_at
  }).clamp(0, @flip_at)

  <progress aria-label="Time until the flip" max={@flip_at} value={@time}></progress>
  <p class="outlook">
    <span>{stove.cue.next}</span>
    if not stove.is_flipped and not stove.run.is_held() {
      <span>"Flip in {clock(@flip_at - @time)}"</span>
    }
  </p>
}

// It's dimmed and not disabled between pours, since that would lose it the focus.
view Poured() {
  <button
    id={focus.poured}
    class="primary"
    class.idle={not pressing.is_open}
    autofocus={not stove.is_paused}
    on.pointerdown={pressing.down_on_poured(event)}
    on.pointerup={pressing.up_on_poured(event)}
    on.click={pressing.click_poured(event)}
  >
    <Icon name={icons.check}/>"Poured"
  </button>
}

view Controls() {
  live is_pause_first = stove.is_paused or not stove.offers_poured

  <div class="controls">
    // A press of Pause can land just after the flip.
    if stove.run.phase == :spoiled or (stove.is_flipped and not stove.is_paused) {
      <button class="primary large" autofocus on.click={stove.stop()}>"Finish"</button>
    } else {
      if stove.run.phase == :missed {
        <button class="primary large" autofocus on.click={stove.carry_on()}>
          <Icon name={icons.play}/>"Carry on"
        </button>
      } else {
        <button
          id={focus.pause}
          class="large pause"
          class.primary={@is_pause_first}
          autofocus={@is_pause_first}
          on.click={stove.pause_or_resume()}
        >
          if stove.is_paused {
            <Icon name={icons.play}/>"Resume"
          } else {
            <Icon name={icons.pause}/>"Pause"
          }
        </button>
      }
      <button class="large" on.click={ask_to_stop()}>"Stop"</button>
    }
    <button
      class="large"
      aria-label="Sound"
      aria-pressed={not attention.is_muted}
      on.pointerdown={pressing.down_on_sound()}
      on.click={pressing.click_sound(event)}
    >
      if attention.is_muted { <Icon name={icons.volume_x}/> } else { <Icon name={icons.volume_2}/> }
    </button>
  </div>
}

action ask_to_stop() {
  skip if running

  detail = "It can only be started again from the first pour."
  if await dialog.confirm(
    "Stop the timer?",
    detail: detail,
    accept: "Stop it",
    decline: "Keep cooking",
    is_destructive: true,
  ) {
    stove.stop()
  } else {
    focus.give_back(:sound_or_stop)
  }
}
