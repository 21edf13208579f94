// The first screen: tools, paper, and the pancake that the drawing will make.
import icons { Icon }
import ../rules/drawing { Drawing }
import ../rules/samples { Sample }
import ../rules/shade { Shade }
import ../rules/wording { clock }
import ../state/keys
import ../state/kitchen
import ../state/sketchbook
import ../state/tools { Tool }
import ./forecast
import ./paper { Paper }
import ./plate { Plate }
import ./swatch { Swatch }

pub view DrawScreen() {
  <div class="draw">
    <Toolbox/>
    <section class="easel">
      <Paper/>
      <p class="muted">{tools.tool.hint}</p>
      <forecast.Warnings/>
    </section>
    <section class="result">
      <h2>"How it should turn out"</h2>
      <Plate label="The likely pancake" pancake={kitchen.pancake}/>
      <forecast.Figures/>
      <forecast.Choices/>
    </section>
  </div>
}

view Toolbox() {
  <section class="toolbox">
    <div class="choices shades" role="group" aria-label="Shade">
      for shade in Shade.all {
        <button
          data-tip="Cooks for {clock(kitchen.settings.heat.cook_time(shade))}"
          data-tip-keys={keys.of_shade(shade)}
          aria-pressed={tools.shade == shade}
          on.click={tools.choose_shade(shade)}
        >
          <Swatch shade={shade}/>{shade.label}
        </button>
      }
    </div>
    <div class="choices" role="group" aria-label="Tool">
      for tool in Tool.all {
        <button
          data-tip={tool.hint}
          data-tip-keys={keys.of_tool(tool).upper_ascii()}
          aria-pressed={tools.tool == tool}
          on.click={tools.choose_tool(tool)}
        >
          match tool {
            :line => <Icon name={icons.pencil}/>
            :patch => <Icon name={icons.lasso}/>
            :eraser => <Icon name={icons.eraser}/>
          }
          {tool.label}
        </button>
      }
    </div>
    <div class="choices">
      <button disabled={not sketchbook.can_undo} on.click={sketchbook.undo()}>
        <Icon name={icons.undo_2}/>"Undo"
      </button>
      <button disabled={not sketchbook.can_redo} on.click={sketchbook.redo()}>
        <Icon name={icons.redo_2}/>"Redo"
      </button>
      <button
        disabled={sketchbook.drawing.strokes.is_empty()}
        on.click={sketchbook.replace_with(Drawing {})}
      >
        <Icon name={icons.file}/>"Blank page"
      </button>
    </div>
    <div class="samples" role="group" aria-label="Samples">
      <small>"Or start from"</small>
      for sample in Sample.all {
        <button class="small" on.click={sketchbook.replace_with(sample.drawing())}>
          {sample.label}
        </button>
      }
    </div>
  </section>
}
