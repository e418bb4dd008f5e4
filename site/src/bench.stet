// The floor and the box as they stand, while one line's track is being changed.
import ./course { Course }
import ./fit { Fit, fit }
import ./footprint { Ground }
import ./pieces { Piece }
import ./search { Effort }
import ./toy_box { Play }

// `stock` has the number of pieces for each of `Kind.all`.
pub data Bench { ground: Ground, stock: List<Int>, play: Play, effort: Effort }

pub fn Bench.lift(edit self, pieces: [Piece]) {
  @ground.uncover(pieces)
  for piece in pieces { @stock[Int(piece.shape.kind)] += 1 }
}

pub fn Bench.lay(edit self, pieces: [Piece]) {
  @ground.cover(pieces)
  for piece in pieces { @stock[Int(piece.shape.kind)] -= 1 }
}

// Searches a course as if these pieces were back in the box.
pub fn Bench.fit_without(self, lifted: [Piece], course: Course) -> Fit {
  var cleared = copy self
  cleared.lift(lifted)
  fit(course, cleared.ground, cleared.stock, @play, @effort)
}
