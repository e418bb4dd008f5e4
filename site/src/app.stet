import widgets/toasts
import ./box_panel { BoxPanel }
import ./floor { Floor }
import ./status { Status }
import ./toolbar { Toolbar }

view Page() {
  <div class="app" on.keydown={toolbar.press_key(event)}>
    <header><h1>"Toy Track From a Scribble"</h1></header>
    <main class="desk">
      <div class="stage">
        <Toolbar/>
        <Floor/>
        <Status/>
      </div>
      <BoxPanel/>
    </main>
    <toasts.ToastList/>
  </div>
}
