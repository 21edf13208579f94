// Cooking a test strip, and telling the page how it came out.
import icons { Icon }
import ../paint/pancake { Pancake }
import ../rules/griddle { Griddle }
import ../rules/heat { Bar, bar_count }
import ../rules/shade { Shade }
import ../rules/strip
import ../rules/wording { clock }
import ../state/kitchen
import ../state/stove
import ./forecast
import ./plate { Plate }
import ./swatch { Swatch }

live heat = kitchen.settings.heat

pub view StripScreen() {
  <div class="spread">
    <section><LikelyStrip/></section>
    <section>
      <h2>"Every pan browns differently"</h2>
      <ol class="steps">
        <li>
          <p>
            "On a medium-low heat, pour ten bars half a minute apart. Flip them, and lay the palest on the left."
          </p>
          <button class="primary" on.click={stove.start(:test_strip)}>
            <Icon name={icons.timer}/>"Time a test strip"
          </button>
        </li>
        <li>
          <p>"Which is the first bar that has cooked through?"</p>
          <BarPicker
            shade={:pale}
            chosen={@heat.pale_bar}
            first={1}
            on.choose={kitchen.adjust(it => it.heat = it.heat.with_pale_bar(value))}
          />
        </li>
        <li>
          <p>"Which is the first that's this dark? If none is, raise the heat and try again."</p>
          <BarPicker
            shade={:dark}
            chosen={@heat.dark_bar}
            first={2}
            on.choose={kitchen.adjust(it => it.heat = it.heat.with_dark_bar(value))}
          />
        </li>
      </ol>
      <CookTimes/>
      <forecast.HeatWarning/>
    </section>
  </div>
}

view LikelyStrip() {
  live timeline = strip.schedule()
  live griddle = Griddle.of(@timeline)
  live pancake = Frozen.of(Pancake.of(@timeline, @griddle, @heat))

  <figure>
    <Plate label="The test strip" pancake={@pancake}/>
    <figcaption>"Pick the bars until this matches yours."</figcaption>
    <div class="numbers" aria-hidden="true">
      for bar in 1..=bar_count {
        <span class.chosen={bar == @heat.pale_bar or bar == @heat.dark_bar}>"{bar}"</span>
      }
    </div>
  </figure>
}

// It leaves out a bar at one end, since the pale bar and the dark one can't be the same.
view BarPicker(shade: Shade, chosen: Bar, first: Bar, on.choose: Bar) {
  <div class="picker">
    <Swatch shade={shade}/>
    <div class="segmented" role="group" aria-label="{shade.label} bar">
      for bar in first..first + bar_count - 1 {
        <button
          aria-label="{shade.label} bar {bar}"
          aria-pressed={bar == chosen}
          on.click={on.choose(bar)}
        >
          "{bar}"
        </button>
      }
    </div>
  </div>
}

view CookTimes() {
  <dl class="figures" aria-label="Cooking times">
    for shade in reverse Shade.all {
      <div><dt>{shade.label}</dt><dd>{clock(@heat.cook_time(shade))}</dd></div>
    }
  </dl>
}
