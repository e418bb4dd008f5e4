// The page's frame, with one tab for drawing a railway and one for laying it.
import icons { Icon }
import widgets/tabs
import widgets/toasts
import ./box_panel { BoxPanel }
import ./floor { Floor }
import ./guide { Guide }
import ./hand
import ./status { Status }
import ./toolbar { Toolbar }
import ./train_art { Locomotive }

type Screen = design | lay

var screen = Screen.design

fn show(chosen: Screen) {
  hand.cancel()
  if @screen == :design { guide.open() }
  @screen = chosen
}

view Page() {
  <div class="app" on.keydown={if @screen == :design { toolbar.press_key(event) }}>
    <header>
      <svg class="logo" viewBox="-70 -36 148 72" aria-hidden="true">
        <Locomotive is_steaming={false}/>
      </svg>
      <h1>"Toy Track From a Scribble"</h1>
      <tabs.Tabs
        id="screens"
        aria-label="Screens"
        items={Screen.all}
        selected={@screen}
        on.select={show(value)}
      >
        view label(tab) {
          match tab {
            :design => { <Icon name={icons.spline}/> "Design" }
            :lay => { <Icon name={icons.list_ordered}/> "Laying guide" }
          }
        }
      </tabs.Tabs>
    </header>
    <main>
      <tabs.Panel id="screens">
        match @screen {
          :design => <Design/>
          :lay => <Guide/>
        }
      </tabs.Panel>
    </main>
    <toasts.ToastList/>
  </div>
}

view Design() {
  <div class="desk">
    <div class="stage">
      <Toolbar/>
      <Floor/>
      <Status/>
    </div>
    <BoxPanel/>
  </div>
}
