// What the drawing will take to cook, the choices that change that, and any warnings.
import ../rules/advice
import ../rules/backing { Backing, backing_shades }
import ../rules/timeline { Pace }
import ../rules/wording { clock, listed }
import ../state/kitchen

pub view Figures() {
  live steps = kitchen.plan.steps

  <dl class="figures">
    <div><dt>"Time to the flip"</dt><dd>{clock(kitchen.plan.flip_at)}</dd></div>
    <div><dt>"Pours"</dt><dd>"{@steps.size}"</dd></div>
    <div><dt>"Bridges"</dt><dd>"{@steps.count(step => step.pour.source == :bridge)}"</dd></div>
  </dl>
}

pub view Warnings() {
  live overcooked =
    advice.overcooked(kitchen.plan, kitchen.settings.heat).map(shade => Text(shade.name))

  <HeatWarning/>
  if not @overcooked.is_empty() {
    <p class="alert warning">
      "There's so much to pour that some {listed(@overcooked)} batter will cook too far. "
      "Draw less, pour faster, or make a test strip at a lower heat."
    </p>
  }
  if kitchen.hidden_count > 0 {
    <p class="alert warning">
      "{kitchen.hidden_count.with_noun("stroke")} will hardly show, since darker batter gets there first."
    </p>
  }
}

pub view HeatWarning() {
  if advice.is_too_hot(kitchen.settings.heat) {
    <p class="alert warning">
      "Your test strip shows a hot pan, and the shades will run together. "
      "A lower heat gives you more time."
    </p>
  }
}

pub view Choices() {
  live settings = kitchen.settings

  <div class="setting">
    <span>"Backing"</span>
    <div class="segmented" role="group" aria-label="Backing">
      for backing in Backing.all {
        <button
          data-tip={backing.hint}
          aria-pressed={@settings.backing == backing}
          on.click={kitchen.adjust(it => it.backing = backing)}
        >
          {backing.label}
        </button>
      }
    </div>
  </div>
  <div class="setting">
    <span>"Backing shade"</span>
    <div class="segmented" role="group" aria-label="Backing shade">
      for shade in backing_shades {
        <button
          aria-label="{shade.label} backing"
          aria-pressed={@settings.backing_shade == shade}
          disabled={@settings.backing == :lace}
          on.click={kitchen.adjust(it => it.backing_shade = shade)}
        >
          {shade.label}
        </button>
      }
    </div>
  </div>
  <div class="setting">
    <span>"Your pace"</span>
    <div class="segmented" role="group" aria-label="Your pace">
      for pace in Pace.all {
        <button
          data-tip="{pace.speed / 10} cm of line a second"
          aria-pressed={@settings.pace == pace}
          on.click={kitchen.adjust(it => it.pace = pace)}
        >
          {pace.label}
        </button>
      }
    </div>
  </div>
  <div class="setting">
    <span>"Line: {@settings.line_width} mm"</span>
    <input
      type="range"
      aria-label="The width of your bottle's line"
      min="3"
      max="8"
      value={@settings.line_width}
      on.input={kitchen.adjust(it => it.line_width = value)}
    />
  </div>
}
