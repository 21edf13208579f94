// The first screen: tools, paper, and the pancake that the drawing will make.
import browser
import icons { Icon }
import uploads
import ../state/kitchen
import ../state/nib
import ../state/screens
import ../state/sketchbook
import ../state/tools
import ../state/tracing
import ./forecast
import ./paper { Paper }
import ./plate { Plate }
import ./settings { PlanSettings }
import ./toolbox { Toolbox }

pub view DrawScreen() {
  live is_blank = sketchbook.drawing.strokes.is_empty()

  <div class="draw">
    <Toolbox/>
    <section class="easel">
      <uploads.DropZone class="easel-drop" on.files={tracing.choose(value)}>
        <Paper/>
      </uploads.DropZone>
      <p class="muted">
        if nib.has_focus { {nib.hint} } else { {tools.tool.hint} }
      </p>
      <forecast.Warnings/>
    </section>
    <section class="result">
      <h2>"How it should turn out"</h2>
      <div class="serving"><Plate label="The likely pancake" pancake={kitchen.pancake}/></div>
      <forecast.Figures/>
      <PlanSettings/>
      <div class="onward">
        <button disabled={@is_blank} on.click={save_picture()}>
          <Icon name={icons.download}/>"Save picture"
        </button>
        <button class="primary" disabled={@is_blank} on.click={screens.move_on_to(:rehearse)}>
          "Watch it cook"<Icon name={icons.arrow_right}/>
        </button>
      </div>
    </section>
  </div>
}

action save_picture() {
  skip if running

  canvas = document.query_selector(".result canvas")?.as<HTMLCanvasElement>() else return
  picture = await canvas.blob("image/png") else return
  Files.download(
    Files.from_bytes("pancake.png", "image/png", (await picture.array_buffer()).list())
  )
}
