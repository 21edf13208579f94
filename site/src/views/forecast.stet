// What the drawing will take to cook, and any warnings.
import ../rules/advice
import ../rules/wording { clock, listed }
import ../state/kitchen

pub view Figures() {
  live steps = kitchen.plan.steps

  <dl class="figures">
    <div><dt>"Time to the flip"</dt><dd>{clock(kitchen.plan.flip_at)}</dd></div>
    <div><dt>"Pours"</dt><dd>"{@steps.size}"</dd></div>
    <div><dt>"Bridges"</dt><dd>"{@steps.count(step => step.pour.source == :bridge)}"</dd></div>
  </dl>
}

pub view Warnings() {
  live overcooked =
    advice.overcooked(kitchen.plan, kitchen.settings.heat).map(shade => Text(shade.name))

  <HeatWarning/>
  if not @overcooked.is_empty() {
    <p class="alert warning">
      "There's so much to pour that some {listed(@overcooked)} batter will cook too far. "
      "Draw less, pour faster, or make a test strip at a lower heat."
    </p>
  }
  if kitchen.hidden_count > 0 {
    <p class="alert warning">
      "{kitchen.hidden_count.with_noun("stroke")} will hardly show, since darker batter gets there first."
    </p>
  }
}

pub view HeatWarning() {
  if advice.is_too_hot(kitchen.settings.heat) {
    <p class="alert warning">
      "Your test strip shows a hot pan, and the shades will run together. "
      "A lower heat gives you more time."
    </p>
  }
}
