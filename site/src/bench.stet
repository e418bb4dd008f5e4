// The floor and the box as they stand, while track is being laid and lifted.
import ./course { Course }
import ./fit { Fit, fit }
import ./footprint { Ground }
import ./pieces { Kind, Piece }
import ./search { Effort }
import ./toy_box { Play, ToyBox }

pub type Bench {
  pub ground: Ground,
  // The number of pieces that are left, for each of `Kind.all`.
  stock: List<Int>,
  pub readonly play: Play,
  effort: Effort,
}

pub fn Bench.new(ground: Ground, box: ToyBox, effort: Effort) -> Bench {
  Bench { ground, stock: Kind.all.map(kind => Int(box.count(kind))), play: box.play, effort }
}

pub fn Bench.left(self, kind: Kind) -> Int { @stock[Int(kind)] }

// These two change only the box.
pub fn Bench.take_out(edit self, pieces: [Piece]) {
  for piece in pieces { @stock[Int(piece.shape.kind)] -= 1 }
}

pub fn Bench.put_back(edit self, pieces: [Piece]) {
  for piece in pieces { @stock[Int(piece.shape.kind)] += 1 }
}

pub fn Bench.lay(edit self, pieces: [Piece]) {
  @ground.cover(pieces)
  @take_out(pieces)
}

pub fn Bench.lift(edit self, pieces: [Piece]) {
  @ground.uncover(pieces)
  @put_back(pieces)
}

pub fn Bench.search(self, course: Course) -> Fit { fit(course, @ground, @stock, @play, @effort) }

// Searches a course as if these pieces were back in the box.
pub fn Bench.search_without(self, lifted: [Piece], course: Course) -> Fit {
  var cleared = copy self
  cleared.lift(lifted)
  cleared.search(course)
}
