import browser
import ./paint/pancake { Pancake }
import ./paint/scenery
import ./rules/griddle { Griddle }
import ./rules/plan
import ./rules/samples { Sample }
import ./rules/settings { Settings }

fn paint(canvas: HTMLCanvasElement, sample: Sample) {
  settings = Settings {}
  timeline = plan.schedule(sample.drawing(), settings)
  pancake = Pancake.of(timeline, Griddle.of(timeline), settings.heat)
  pen = scenery.fresh_pen(canvas, scenery.pan_reach) else return
  scenery.plate(pen)
  scenery.batter(pen, 22.0, (edit pixels) => pancake.paint_flipped(edit pixels))
}

view Page() {
  <main>
    for sample in Sample.all {
      <canvas
        width="620"
        height="620"
        role="img"
        aria-label={sample.label}
        on.mount={paint(element, sample)}
      ></canvas>
    }
  </main>
}
