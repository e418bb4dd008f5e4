import ./box_panel { BoxPanel }
import ./floor { Floor }
import ./status { Status }

view Page() {
  <div class="app">
    <header><h1>"Toy Track From a Scribble"</h1></header>
    <main class="desk">
      <div class="stage">
        <Floor/>
        <Status/>
      </div>
      <BoxPanel/>
    </main>
  </div>
}
