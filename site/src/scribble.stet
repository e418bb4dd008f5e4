// The strokes that are in sight, with all else that decides how they're read.
import ./geometry { Point }
import ./joins { Join }
import ./lines { Line }
import ./sliding { Shift }

pub data Scribble {
  strokes: List<List<Point>>,
  joins: List<Join>,
  // The indexes of the strokes whose track is kept.
  kept_strokes: List<Size>,
  slid_in_all: Shift,
}

// The scribble as it would be if the drawing had never been moved.
pub fn Scribble.unmoved(self) -> Scribble {
  Scribble {
    strokes: @strokes.map(stroke => stroke.map(point => point - @slid_in_all.point())),
    joins: @joins,
    kept_strokes: @kept_strokes,
    slid_in_all: Shift {},
  }
}

// Brings lines that were read from the unmoved strokes to where the strokes are now.
pub fn Scribble.moved(self, unmoved_lines: [Line]) -> List<Line> {
  unmoved_lines.map(line => line.shifted(@slid_in_all.point()))
}
