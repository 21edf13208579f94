import icons { Icon }
import uploads
import ../rules/drawing { Drawing }
import ../rules/samples { Sample }
import ../rules/shade { Shade }
import ../rules/wording { clock }
import ../state/keys
import ../state/kitchen
import ../state/sketchbook
import ../state/tools { Tool }
import ../state/tracing
import ./swatch { Swatch }

pub view Toolbox() {
  <section class="toolbox">
    <Shades/>
    <Tools/>
    <History/>
    <StartingPoints/>
  </section>
}

view Shades() {
  <div class="choices shades" role="group" aria-label="Shade">
    for shade in Shade.all {
      <button
        data-tip="Cooks for {clock(kitchen.settings.heat.cook_time(shade))}"
        data-tip-keys={keys.of_shade(shade)}
        aria-pressed={tools.shade == shade}
        on.click={tools.choose_shade(shade)}
      >
        <Swatch shade={shade}/>{shade.label}
      </button>
    }
  </div>
}

view Tools() {
  <div class="choices" role="group" aria-label="Tool">
    for tool in Tool.all {
      <button
        data-tip={tool.hint}
        data-tip-keys={keys.of_tool(tool).upper_ascii()}
        aria-pressed={tools.tool == tool}
        on.click={tools.choose_tool(tool)}
      >
        match tool {
          :line => <Icon name={icons.pencil}/>
          :patch => <Icon name={icons.lasso}/>
          :eraser => <Icon name={icons.eraser}/>
        }
        {tool.label}
      </button>
    }
  </div>
}

view History() {
  <div class="choices">
    <button disabled={not sketchbook.can_undo} on.click={sketchbook.undo()}>
      <Icon name={icons.undo_2}/>"Undo"
    </button>
    <button disabled={not sketchbook.can_redo} on.click={sketchbook.redo()}>
      <Icon name={icons.redo_2}/>"Redo"
    </button>
    <button
      disabled={sketchbook.drawing.strokes.is_empty()}
      on.click={sketchbook.start_from(Drawing {})}
    >
      <Icon name={icons.file}/>"Blank page"
    </button>
  </div>
}

view StartingPoints() {
  <div class="starts" role="group" aria-label="Starting points">
    <small>"Or start from"</small>
    for sample in Sample.all {
      <button class="small" on.click={sketchbook.start_from(sample.drawing())}>
        {sample.label}
      </button>
    }
    if tracing.photo is none {
      <uploads.FileButton
        class="small photo"
        accept="image/*"
        multiple={false}
        on.files={tracing.choose(value)}
      >
        <Icon name={icons.image}/>"Trace a photo"
      </uploads.FileButton>
    } else {
      <button class="small photo" on.click={tracing.remove()}>
        <Icon name={icons.image_off}/>"Remove photo"
      </button>
    }
  </div>
}
