import ./geometry { Point }
import ./scribble { scribble_of }

// It's for tests of the search, which give it strokes exactly, and have no drawing.
pub fn brief_for(strokes: [List<Point>], room: Room) -> Brief {
  Brief { scribble: scribble_of(strokes), room, remnants: [] }
}
