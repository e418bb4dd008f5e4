// The floor plan, where a person draws and the track appears.
import ./geometry { Point }
import ./outlines { polyline }
import ./track_art { Spans, Track }
import ./train_art { Decks, Engines }
import ./workshop

// A stroke keeps a point whenever the pointer has moved this many millimeters.
const finest_move = 8.0

// A press that's still going on. Any other finger is ignored until it ends.
data Gesture { pointer: Int, path: List<Point> }

var gesture: Gesture? = none

fn point_of(event: PointerEvent) -> Point {
  Point {
    x: event.x / event.width * workshop.room.width(),
    y: event.y / event.height * workshop.room.depth(),
  }
}

fn press(event: PointerEvent) {
  if event.button == 0 and @gesture is none {
    @gesture = Gesture { pointer: event.id, path: [point_of(event)] }
  }
}

fn drag(event: PointerEvent) {
  point = point_of(event)
  if edit @gesture is some(held) and held.pointer == event.id {
    if held.path[held.path.size - 1].distance(point) >= finest_move { held.path.push(point) }
  }
}

fn release(event: PointerEvent) {
  drag(event)
  held = @gesture else return
  if held.pointer != event.id { return }
  @gesture = none
  workshop.add_stroke(held.path)
}

fn abandon(event: PointerEvent) {
  if @gesture?.pointer == event.id { @gesture = none }
}

pub view Floor() {
  live room = workshop.room

  <div class="walls" style.--shape={@room.width() / @room.depth()}>
    <svg
      class="floor"
      viewBox="0 0 {@room.width()} {@room.depth()}"
      role="group"
      aria-label="Floor plan"
      on.pointerdown={press(event)}
      on.pointermove={drag(event)}
      on.pointerup={release(event)}
      on.pointercancel={abandon(event)}
    >
      <Carpet/>
      for i, path in workshop.paths key i { <path class="stroke" d={polyline(path)}/> }
      <Track laid={workshop.built.layout}/>
      <Decks/>
      <Engines on_bridges={false}/>
      <Spans laid={workshop.built.layout}/>
      <Engines on_bridges={true}/>
      <Gaps/>
      if @gesture is some(held) { <path class="stroke wet" d={polyline(held.path)}/> }
    </svg>
  </div>
}

// Marks the two ends of each ring that didn't close.
view Gaps() {
  for i, stretch in workshop.built.stretches key i {
    (from, to) = workshop.built.gap(stretch) else continue
    <circle class="gap" cx={from.x} cy={from.y} r="42"/>
    <circle class="gap" cx={to.x} cy={to.y} r="42"/>
  }
}

// The squares are 10 cm, with a stronger line at each half meter.
view Carpet() {
  <defs>
    <pattern id="squares" width="500" height="500" patternUnits="userSpaceOnUse">
      <path
        class="grid"
        d="M 100 0 v 500 M 200 0 v 500 M 300 0 v 500 M 400 0 v 500 M 0 100 h 500 M 0 200 h 500 M 0 300 h 500 M 0 400 h 500"
      />
      <rect class="grid strong" width="500" height="500"/>
    </pattern>
  </defs>
  <rect width="100%" height="100%" fill="url(#squares)"/>
}
