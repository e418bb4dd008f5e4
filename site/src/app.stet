import ./box_panel { BoxPanel }
import ./floor { Floor }

view Page() {
  <div class="app">
    <header><h1>"Toy Track From a Scribble"</h1></header>
    <main class="desk">
      <div class="stage"><Floor/></div>
      <BoxPanel/>
    </main>
  </div>
}
