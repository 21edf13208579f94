// What to have ready before the guide starts.
import icons { Icon }
import ../rules/run { lead_in }
import ../rules/wording { clock }
import ../state/kitchen
import ../state/screens
import ../state/sketchbook
import ../state/stove
import ./forecast
import ./pattern { Pattern }
import ./settings { GuidanceSetting }

pub view CookScreen() {
  <div class="spread">
    <section>
      <Pattern timeline={kitchen.plan} stages={kitchen.stages} time={-lead_in}/>
    </section>
    <section>
      <h2>"Ready at the stove?"</h2>
      <ol class="steps">
        <li>
          "Fill a squeeze bottle with smooth batter. Sieve it, since a lump will block the nozzle."
        </li>
        <li>
          "Warm a dry nonstick pan that's 26 cm across, or a griddle. Leave the heat alone from then on."
        </li>
        <li>
          "Prop this screen up away from the heat, and follow the ring. The pattern is mirrored already."
        </li>
      </ol>
      <p class="muted">
        "These times are for a pan that turns batter dark in {clock(kitchen.settings.heat.cook_time(:dark))}. "
        <button class="link" on.click={screens.move_on_to(:strip)}>
          "Check yours with a test strip."
        </button>
      </p>
      <forecast.Figures/>
      <forecast.Warnings/>
      <GuidanceSetting/>
      <button
        class="primary large"
        on.click={stove.start(:portrait(sketchbook.drawing, kitchen.settings))}
      >
        <Icon name={icons.timer}/>"Start the timer"
      </button>
    </section>
  </div>
}
