import widgets/dialog
import widgets/tabs
import widgets/toasts
import widgets/tooltips
import ./state/backlight { Backlight, ScreenLock }
import ./state/keys
import ./state/screens { Screen }
import ./state/second_click
import ./state/sketchbook
import ./state/speaker { Speaker, WebAudio }
import ./state/stove
import ./state/wall_clock { Jumps, NoJumps }
import ./views/cook { CookScreen }
import ./views/draw { DrawScreen }
import ./views/guide { Guide }
import ./views/rehearse { RehearseScreen }
import ./views/strip { StripScreen }

with Speaker = WebAudio {}, Backlight = ScreenLock {}, Jumps = NoJumps {}

view Page() {
  <div
    on.mount={second_click.keep_from_the_page()}
    on.keydown={if not stove.is_cooking and screens.shown == :draw { keys.press(event) }}
  >
    if stove.is_cooking { <Guide/> } else { <Workshop/> }
    <dialog.ConfirmDialog/>
    <toasts.ToastList/>
    <tooltips.Tooltips/>
  </div>
}

view Workshop() {
  <div class="page" id="workshop" tabindex="-1">
    <header class="masthead">
      <hgroup>
        <h1>"Pancake Portrait Timer"</h1>
        <p>"Draw in four shades, and cook it with one batter. What's poured first browns most."</p>
      </hgroup>
      <tabs.Tabs
        id="screens"
        aria-label="Steps"
        items={Screen.all}
        selected={screens.shown}
        on.select={screens.show(value)}
      >
        view label(screen) { {screen.label} }
      </tabs.Tabs>
    </header>
    <main>
      <tabs.Panel id="screens">
        match screens.shown {
          :draw => <DrawScreen/>
          :strip => <StripScreen/>
          _ if sketchbook.drawing.strokes.is_empty() => <NothingDrawn/>
          :rehearse => <RehearseScreen/>
          :cook => <CookScreen/>
        }
      </tabs.Panel>
    </main>
  </div>
}

view NothingDrawn() {
  <div class="empty">
    <h2>"There's nothing to pour yet"</h2>
    <button class="primary" on.click={screens.move_on_to(:draw)}>"Draw something"</button>
  </div>
}
