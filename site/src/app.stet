import widgets/tooltips
import ./state/keys
import ./views/draw { DrawScreen }

view Page() {
  <div class="page" on.keydown={keys.press(event)}>
    <header class="masthead">
      <hgroup>
        <h1>"Pancake Portrait Timer"</h1>
        <p>"Batter that's poured first browns most."</p>
      </hgroup>
    </header>
    <main><DrawScreen/></main>
    <tooltips.Tooltips/>
  </div>
}
