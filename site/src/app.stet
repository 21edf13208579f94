import widgets/tooltips
import ./views/draw { DrawScreen }

view Page() {
  <div class="page">
    <header class="masthead">
      <hgroup>
        <h1>"Pancake Portrait Timer"</h1>
        <p>"Batter that's poured first browns most."</p>
      </hgroup>
    </header>
    <main><DrawScreen/></main>
    <tooltips.Tooltips/>
  </div>
}
