// What's known of a drawing's strokes, besides where they are now.
import ./geometry { Point }
import ./joins { Join }
import ./lines { Line }
import ./sliding { Shift }
import ./reading

// `kept` has the indexes of the strokes whose track is kept.
pub data Hints { joins: List<Join> = [], kept: List<Size> = [], moved_by: Shift = Shift {} }

// The strokes as they would be if the drawing had never been moved.
pub fn Hints.unmoved(self, strokes: [List<Point>]) -> List<List<Point>> {
  strokes.map(stroke => stroke.map(point => point - @moved_by.point()))
}

// Rounding depends on where a stroke is, and mustn't make a move change how it's read.
pub fn Hints.read(self, strokes: [List<Point>]) -> List<Line> {
  reading.read(@unmoved(strokes), joins: @joins, kept: @kept)
    .map(line => line.shifted(@moved_by.point()))
}
