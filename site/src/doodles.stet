// Strokes that are made by formula, for the examples and the tests.
import ./geometry { Point, direction }

// An arc of an ellipse, clockwise from its right-hand end.
pub fn oval(x: F64, y: F64, across: F64, down: F64, degrees: Int = 360) -> List<Point> {
  List.filled_by(degrees / 4 + 1, i => {
    unit = direction(F64(i * 4))
    Point { x: x + unit.x * across, y: y + unit.y * down }
  })
}

// A figure of eight on its side, which starts and finishes where it crosses.
pub fn eight(x: F64, y: F64, across: F64, down: F64) -> List<Point> {
  List.filled_by(121, i => {
    Point { x: x + direction(F64(i * 3)).y * across, y: y + direction(F64(i * 6)).y * down }
  })
}

// A line from the first of these points to the last, which rounds off the corners between.
pub fn curve(corners: [(F64, F64)]) -> List<Point> {
  var points = corners.map(((x, y)) => Point { x, y })
  if points.size < 3 { return points }
  for _ in 0..3 {
    var rounder: List<Point> = [points[0]]
    for i in 1..points.size {
      rounder.push(points[i - 1] * 0.75 + points[i] * 0.25)
      rounder.push(points[i - 1] * 0.25 + points[i] * 0.75)
    }

    rounder.push(points[points.size - 1])
    points = rounder
  }

  points
}
