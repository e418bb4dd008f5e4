// Strokes that have no joins, and have never been kept or moved.
pub fn scribble_of(strokes: [List<Point>]) -> Scribble {
  Scribble { strokes, joins: [], kept_strokes: [], slid_in_all: Shift {} }
}
