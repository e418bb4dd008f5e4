// The tool that a person is holding, and the gesture that they're making with it.
import widgets/shortcuts { Keys }
import ./geometry { Point }
import ./workshop

// A stroke keeps a point whenever the pointer has moved this many millimeters.
const finest_move = 8.0

pub table Tool | label: Str  | keys: Keys {
  track        | "Draw"      | "d"
  furniture    | "Furniture" | "f"
  rubber       | "Rub out"   | "r"
}

// A press that's still going on. Any other finger is ignored until it ends.
pub data Gesture { pointer: Int, path: List<Point> }

pub var tool = Tool.track
pub var gesture: Gesture? = none

fn point_of(event: PointerEvent) -> Point {
  Point {
    x: event.x / event.width * workshop.room.width(),
    y: event.y / event.height * workshop.room.depth(),
  }
}

pub fn press(event: PointerEvent) {
  // If the same pointer is pressed again, its release was never reported.
  if event.button == 0 and (@gesture?.pointer else event.id) == event.id {
    @gesture = Gesture { pointer: event.id, path: [point_of(event)] }
  }
}

pub fn drag(event: PointerEvent) {
  point = point_of(event)
  if edit @gesture is some(held) and held.pointer == event.id {
    if held.path[held.path.size - 1].distance(point) >= finest_move { held.path.push(point) }
  }
}

pub fn release(event: PointerEvent) {
  drag(event)
  held = @gesture else return
  if held.pointer != event.id { return }
  @gesture = none
  (from, to) = (held.path[0], point_of(event))
  match @tool {
    :track => workshop.redraw(it => it.add_stroke(held.path))
    :furniture => workshop.redraw(it => it.add_furniture(from, to))
    :rubber => workshop.redraw(it => it.rub_out(to))
  }
}

pub fn abandon(event: PointerEvent) {
  if @gesture?.pointer == event.id { @gesture = none }
}

pub fn cancel() { @gesture = none }

pub fn pick_up(chosen: Tool) {
  if chosen != @tool { cancel() }
  @tool = chosen
}
