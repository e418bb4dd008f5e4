// Picks the track for one line from what the search found.
import ./course { Course, widest_miss, widest_stray }
import ./flex { ease_to }
import ./footprint { Ground }
import ./geometry { Point }
import ./pieces { Kind, Piece, Shape, length_of }
import ./search { Candidate, Effort, Fork, Search }
import ./toy_box { Play }

const most_candidates = 300

// If it isn't whole, it's the best partial track, and leaves `missing` millimeters of its trail
// bare. `lifted_for` has the lines for whose sake some of its kept pieces were lifted.
pub data Fit {
  pieces: List<Piece>,
  forks: List<Fork>,
  is_whole: Bool,
  missing: F64 = 0.0,
  lifted_for: List<Size> = [],
}

// The partial track that's just the pieces from one up to another.
pub fn Fit.cut_to(self, from: Size, to: Size) -> Fit {
  forks = @forks
    .filter(fork => from <= fork.piece < to)
    .map(fork => Fork { ..fork, piece: fork.piece - from })
  missing = @missing + length_of(@pieces[..from]) + length_of(@pieces[to..])
  Fit { pieces: @pieces[from..to], forks, is_whole: false, missing, lifted_for: @lifted_for }
}

// Whether the track comes within 25 cm of a point. The figures in these claims are README.md's, so
// they don't follow the search's constants.
pub spec fn reaches(pieces: [Piece], point: Point) -> Bool {
  any piece in pieces {
    piece.start.at.distance(point) <= 250.0
      or piece.middle().at.distance(point) <= 250.0
      or piece.rail().finish().at.distance(point) <= 250.0
  }
}

pub fn fit(course: Course, ground: Ground, stock: [Int], play: Play, effort: Effort) -> Fit {
  claim if result.is_whole {
    every mark in course.marks { reaches(result.pieces, mark) }
  }

  claim if result.is_whole {
    every piece in result.pieces { course.trail.distance(piece.middle().at) <= 220.0 }
  }

  found = Search.run(course, ground, stock, effort)
  for place in 0..most_candidates {
    candidate = found.finisher(place) else break
    pieces = eased(candidate, course, play) else continue
    if not ground.has_space(pieces) { continue }
    if pieces.all(piece => stays_near(piece, course)) and passes_all(pieces, course.marks) {
      return Fit { pieces, forks: moved_forks(candidate.forks, pieces), is_whole: true }
    }
  }

  partial = found.best_partial()
  Fit {
    pieces: partial.pieces,
    forks: partial.forks,
    is_whole: false,
    missing: found.length_to_go(),
  }
}

fn eased(candidate: Candidate, course: Course, play: Play) -> List<Piece>? {
  target = candidate.target else return candidate.pieces

  // A reversing loop aims at its own switch, which has to stay put, as does the track before it.
  fixed = match course.finish {
    :own_switch(junction) => {
      (try candidate.forks.first_where(fork => fork.junction == junction)).piece + 1
    }
    else => 0
  }

  loose = candidate.pieces[fixed..]
  (start, shapes) = (loose[0].start, loose.map(piece => piece.shape))
  if not course.eases_last_joint {
    return candidate.pieces[..fixed] + try ease_to(target, start, shapes, play)
  }

  // There's a joint before each piece, so one more stands in for the track that's met.
  stand_in = Shape { kind: :mini_straight }
  longer = try ease_to(target.ahead(Kind.mini_straight.length), start, shapes + [stand_in], play)
  candidate.pieces[..fixed] + longer[..shapes.size]
}

fn stays_near(piece: Piece, course: Course) -> Bool {
  course.trail.distance(piece.middle().at) <= widest_stray
}

pub fn passes_all(pieces: [Piece], marks: [Point]) -> Bool {
  claim result == (every mark in marks { reaches(pieces, mark) })

  posts = pieces.map(piece => (piece.start.at, piece.middle().at, piece.rail().finish().at))

  // The marks are in a row, so the piece that passed one is likely to pass the next.
  var latest: Size = 0
  for mark in marks {
    if posts.get(latest) is some(last) and passes(last, mark) { continue }
    latest = posts.find_where(it => passes(it, mark)) else return false
  }

  true
}

// The posts are a piece's start, its middle and its finish.
fn passes(posts: (Point, Point, Point), mark: Point) -> Bool {
  posts.0.distance(mark) <= widest_miss
    or posts.1.distance(mark) <= widest_miss
    or posts.2.distance(mark) <= widest_miss
}

fn moved_forks(forks: [Fork], pieces: [Piece]) -> List<Fork> {
  forks.map(fork => {
    Fork { ..fork, spare: pieces[fork.piece].end(:spare) else panic("a fork is at a switch") }
  })
}
