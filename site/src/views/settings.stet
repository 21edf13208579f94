// The controls for the cook's settings. The test strip's bars are picked on its own screen.
import ../rules/backing { Backing, backing_shades }
import ../rules/settings { Guidance }
import ../rules/timeline { Pace }
import ../state/kitchen

// `full_name` is for a screen reader, where another button on the screen has the same label.
data Choice<T> { value: T, label: Text, tip: Text? = none, full_name: Text? = none }

const backings = Backing.all.map(it => Choice { value: it, label: it.label, tip: it.hint })

const shades =
  backing_shades.map(it => Choice { value: it, label: it.label, full_name: "{it.label} backing" })

const paces = Pace.all.map(it => Choice {
  value: it,
  label: it.label,
  tip: "{it.speed / 10} cm of line a second",
})

const guidances = Guidance.all.map(it => Choice { value: it, label: it.label })

pub view PlanSettings() {
  <div class="setting">
    <span>"Backing"</span>
    <ButtonRow
      name="Backing"
      choices={backings}
      chosen={kitchen.settings.backing}
      on.choose={kitchen.adjust(it => it.backing = value)}
    />
  </div>
  <div class="setting">
    <span>"Backing shade"</span>
    <ButtonRow
      name="Backing shade"
      choices={shades}
      chosen={kitchen.settings.backing_shade}
      is_disabled={kitchen.settings.backing == :lace}
      on.choose={kitchen.adjust(it => it.backing_shade = value)}
    />
  </div>
  <div class="setting">
    <span>"Your pace"</span>
    <ButtonRow
      name="Your pace"
      choices={paces}
      chosen={kitchen.settings.pace}
      on.choose={kitchen.adjust(it => it.pace = value)}
    />
  </div>
  <div class="setting">
    <span>"Line: {kitchen.settings.line_width} mm"</span>
    <input
      type="range"
      aria-label="The width of your bottle's line"
      min="3"
      max="8"
      value={kitchen.settings.line_width}
      on.input={kitchen.adjust(it => it.line_width = value)}
    />
  </div>
}

pub view GuidanceSetting() {
  <ButtonRow
    name="How the guide runs"
    choices={guidances}
    chosen={kitchen.settings.guidance}
    on.choose={kitchen.adjust(it => it.guidance = value)}
  />
  <p class="muted">{kitchen.settings.guidance.hint}</p>
}

view ButtonRow<T: Equal + Copy + Owned>(
  name: Str,
  choices: [Choice<T>],
  chosen: T,
  is_disabled: Bool = false,
  on.choose: T,
) {
  <div class="segmented" role="group" aria-label={name}>
    for choice in choices key choice.label {
      <button
        aria-label={choice.full_name}
        data-tip={choice.tip}
        aria-pressed={choice.value == chosen}
        disabled={is_disabled}
        on.click={on.choose(choice.value)}
      >
        {choice.label}
      </button>
    }
  </div>
}
