// A family's drawing and box, which are built into a railway as the page does it.
import ./brief { Brief }
import ./changes { Changes }
import ./doodles { curve }
import ./drawing { Drawing }
import ./geometry { Point }
import ./kept { KeptLine }
import ./pieces { Kind, Piece }
import ./planner { Run, plan }
import ./railway { Railway }
import ./report { name_of, verdict_on }
import ./room { Room, Spot }
import ./ruler { points_along }
import ./toy_box { ToyBox, family_box }

pub data Family { made: Drawing = Drawing {}, box: ToyBox = family_box() }

// These strokes are saved just as they are, with no joins and nothing left out, as they once were.
pub fn family_with_saved(strokes: [List<Point>], room: Room, box: ToyBox = family_box()) -> Family {
  Family { made: Drawing { room, strokes: strokes.map(stroke => stroke.map(Spot.near)) }, box }
}

// They have drawn these strokes, and kept the track.
pub fn family_keeping(strokes: [List<Point>], box: ToyBox = family_box()) -> Family {
  var family = Family { box }
  for stroke in strokes { family.made.add_stroke(stroke) }
  family.keep()
  family
}

pub fn Family.runs(self) -> List<Run> { plan(Brief(@made), @box) }

pub fn Family.railway_of(self, runs: [Run]) -> Railway {
  Railway(runs, @box, @made.room, @made.requested_tips())
}

pub fn Family.built(self) -> Railway { @railway_of(@runs()) }

pub fn Family.keep(edit self) { @made.keep(@built()) }

// The corners are in centimeters, and are rounded off. The stroke can join only what was drawn, and
// not wood that lies away from that.
pub fn Family.draw_curve_ignoring_track(edit self, corners: [(Int, Int)]) {
  @made.add_stroke(points_along(curve(corners.map(((x, y)) => (F64(x * 10), F64(y * 10))))))
}

// The corners are in centimeters, and stay sharp. As on the page, the stroke can also join the wood
// or a dead end's mark.
pub fn Family.draw_straight_seeing_track(edit self, corners: [(Int, Int)]) {
  path = corners.map(((x, y)) => Point { x: F64(x * 10), y: F64(y * 10) })
  @made.add_stroke(path, shown: @built())
}

// Presses the + or the × at the dead end that's nearest to this place, in centimeters.
pub fn Family.toggle_turntable(edit self, x: Int, y: Int) {
  place = Point { x: F64(x * 10), y: F64(y * 10) }
  end = @built().dead_ends.min_by(it => it.drawn.distance(place)) else panic("there's no dead end")
  @made.toggle_turntable(end)
}

// Takes from the box all that isn't on the floor.
pub fn Family.give_away_spares(edit self) {
  kept = @made.kept_pieces()
  for kind in Kind.all {
    @box.counts[kind] = kept.count(piece => piece.shape.kind == kind)
  }
}

// What the bar says of each line, and the kept pieces that have to go.
pub fn Family.outcome(self) -> (List<Text>, List<Piece>) {
  built = @built()
  verdicts = List.filled_by(built.stretches.size, i => {
    "{name_of(built.stretches, i)} {verdict_on(built, built.stretches[i])}"
  })

  (verdicts, Changes(@made.kept_pieces(), built.layout.pieces).to_take_up)
}

// Expects these verdicts, and that what's lifted is at most 4 in a row at each of so many places.
pub fn Family.expect_built_on(self, verdicts: [Text], places: Int) {
  (said, lifted) = @outcome()
  expect said == verdicts
  expect @made.kept.sum(line => places_lifted(line, lifted)) <= places
}

// The fewest rows of up to 4 that have all the pieces that are lifted from a line.
pub fn places_lifted(line: KeptLine, lifted: [Piece]) -> Int {
  var is_lifted = line.pieces.map(piece => lifted.has(piece))
  if line.role == :ring and is_lifted.find(false) is some(start) {
    is_lifted = is_lifted[start..] + is_lifted[..start]
  }

  var places = 0, row = 0
  for is_up in is_lifted {
    row = if is_up { row + 1 } else { 0 }
    if row % 4 == 1 { places += 1 }
  }

  places
}

pub fn Family.expect_outcome(self, verdicts: [Text], taken_up: [Piece] = []) {
  (said, lifted) = @outcome()
  expect said == verdicts
  expect lifted == taken_up
}
