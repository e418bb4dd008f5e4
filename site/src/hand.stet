// The tool that a person is holding, and the gesture that they're making with it.
import widgets/shortcuts { Keys }
import widgets/toasts
import ./berths { DeadEnd }
import ./drawing
import ./geometry { Point }
import ./sliding { Shift }
import ./workshop

// A stroke keeps a point whenever the pointer has moved this many millimeters.
const finest_move = 8.0

// A tap this near to a turntable's place counts as a tap on it.
const finger_reach = 110.0

// An arrow key moves the pen this many millimeters, or ten times as far with Shift.
const pen_step = 25.0

pub table Tool | label: Str  | keys: Keys {
  track        | "Draw"      | "d"
  furniture    | "Furniture" | "f"
  rubber       | "Rub out"   | "r"
  move         | "Move"      | "m"
}

// A press that's still going on. Any other finger is ignored until it ends. A gesture that has no
// pointer is made with the keys, and its last point follows the pen, or in a move the drawing.
pub data Gesture { pointer: Int?, path: List<Point> }

pub var tool = Tool.track
pub var gesture: Gesture? = none

// The pen is the keyboard's pointer. It stays on the floor, even if that's made smaller.
var pen_left_at = Point { x: 500.0, y: 500.0 }
pub live pen = workshop.room.spot(@pen_left_at).point()
pub var is_holding_pen = false

// Whether the gesture will add something to the drawing.
pub live is_marking =
  @tool is :track | :furniture and @gesture is some(held) and not drawing.is_tap(held.path)

// While the drawing is held, this is how far it will move if it's let go now.
pub live slide: Shift? = if @tool == :move and @gesture is some(held) {
  workshop.sketch.allowed_shift(shift_along(held.path))
} else {
  none
}

fn shift_along(path: [Point]) -> Shift { Shift.near(path[path.size - 1] - path[0]) }

fn point_of(event: PointerEvent) -> Point {
  Point {
    x: event.x / event.width * workshop.room.width(),
    y: event.y / event.height * workshop.room.depth(),
  }
}

pub fn press(event: PointerEvent) {
  // If the same pointer is pressed again, its release was never reported.
  if event.button == 0 and (@gesture?.pointer else event.id) == event.id {
    @gesture = Gesture { pointer: event.id, path: [point_of(event)] }
  }
}

pub fn drag(event: PointerEvent) {
  point = point_of(event)
  if edit @gesture is some(held) and held.pointer == event.id {
    if @tool == :move {
      held.path = [held.path[0], point]
    } else if held.path[held.path.size - 1].distance(point) >= finest_move {
      held.path.push(point)
    }
  }
}

pub fn release(event: PointerEvent) {
  drag(event)
  held = @gesture else return
  if held.pointer == event.id { finish(held.path, point_of(event)) }
}

pub fn hold_pen(is_held: Bool) { @is_holding_pen = is_held }

// The arrows move the pen, Space puts it down or marks a corner, and Enter finishes.
pub fn press_pen_key(event: KeyEvent) {
  if event.ctrl or event.alt or event.meta or @gesture?.pointer is not none { return }
  step = if event.shift { 10.0 * pen_step } else { pen_step }
  path: List<Point> = @gesture?.path else [@pen]
  match event.key {
    "ArrowLeft" => move_pen(Point { x: -step })
    "ArrowRight" => move_pen(Point { x: step })
    "ArrowUp" => move_pen(Point { y: -step })
    "ArrowDown" => move_pen(Point { y: step })
    " " => if not event.repeat and @slide is none {
      @gesture = Gesture { pointer: none, path: path + [@pen] }
    }
    "Enter" => if not event.repeat { finish(path, @pen) }
    else => return
  }

  event.prevent_default()
}

fn move_pen(step: Point) {
  to = workshop.room.spot(@pen + step).point()
  @pen_left_at = to

  // The pen and the drawing each stop at a wall by themselves, so neither holds the other back.
  slid = @slide.map(shift => shift.point() + step)
  if edit @gesture is some(held) {
    held.path[held.path.size - 1] = if slid is some(way) { held.path[0] + way } else { to }
  }
}

fn finish(path: [Point], to: Point) {
  @gesture = none
  match @tool {
    :track if drawing.is_tap(path) => if dead_end_at(to) is some(end) { toggle_turntable(end) }
    :track => workshop.redraw(it => it.add_stroke(path, shown: workshop.built))
    :furniture => workshop.redraw(it => it.add_furniture(path[0], to))
    :rubber => rub_out(to)
    :move => workshop.redraw(it => it.slide(shift_along(path)))
  }
}

fn rub_out(at: Point) {
  if dead_end_at(at) is some(end) and end.berth == :turntable {
    toggle_turntable(end)
  } else {
    workshop.redraw(it => it.rub_out(at))
  }
}

fn dead_end_at(point: Point) -> DeadEnd? {
  nearest = try workshop.built.dead_ends.min_by(end => end.center().distance(point))
  if nearest.center().distance(point) <= finger_reach { nearest } else { none }
}

pub fn toggle_turntable(end: DeadEnd) {
  match end.berth {
    :no_space if not end.is_wanted() => toasts.show("There isn't room for a turntable there.")
    :none_left if not end.is_wanted() => toasts.show("There's no turntable left in your box.")
    else => workshop.redraw(it => it.toggle_turntable(end))
  }
}

pub fn abandon(event: PointerEvent) {
  if @gesture?.pointer == event.id { @gesture = none }
}

pub fn cancel() { @gesture = none }

pub fn pick_up(chosen: Tool) {
  if chosen != @tool { cancel() }
  @tool = chosen
}
