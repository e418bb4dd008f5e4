// The kinds of toy track, and the shape of each. The sizes are those of common wooden sets.
import json { Json }
import math { tau }
import ./geometry { Point, Pose, turn_between }

pub const track_width = 40.0

// Every curve is an eighth of a circle.
pub const curve_degrees = 45.0
const large_curve_length = tau * 202.0 / 8.0
const small_curve_length = tau * 110.0 / 8.0

// A switch is a medium straight and a large curve that share one end, its stem. Its length here is
// the straight's. A turntable's is its diameter, and a bridge's includes both of its ramps.
pub table Kind    | label: Str        | plural: Str        | length: F64 {
  long_straight   | "long straight"   | "long straights"   | 216.0
  medium_straight | "medium straight" | "medium straights" | 144.0
  short_straight  | "short straight"  | "short straights"  | 108.0
  mini_straight   | "mini straight"   | "mini straights"   | 54.0
  large_curve     | "large curve"     | "large curves"     | large_curve_length
  small_curve     | "small curve"     | "small curves"     | small_curve_length
  switch          | "switch"          | "switches"         | 144.0
  bridge          | "bridge"          | "bridges"          | 576.0
  turntable       | "turntable"       | "turntables"       | 170.0
}

pub Kind is Json

pub fn Kind.is_curve(self) -> Bool { self is :large_curve | :small_curve }

// What to measure, to tell this kind from the others in a box.
pub fn Kind.size_note(self) -> Text {
  if not @is_curve() { return "{(@length / 10.0).to_fixed(1)} cm" }
  "{(Piece { shape: Shape { kind: self } }.rail().radius() / 10.0).to_fixed(0)} cm radius"
}

// Gives "1 switch" or "3 switches".
pub fn Kind.counted(self, count: Int) -> Text { count.with_noun(@label, @plural) }

pub table Side | sign: F64 {
  left         | -1.0
  right        | 1.0
}

pub Side is Json

// The way that a line runs through a switch. The end that it doesn't use is the spare one.
pub type Way = stem_to_straight | stem_to_curve | straight_to_stem | curve_to_stem
pub Way is Json

pub fn Way.starts_at_stem(self) -> Bool { self is :stem_to_straight | :stem_to_curve }

table Way.reversed(self) -> Way {
  :stem_to_straight => :straight_to_stem
  :stem_to_curve    => :curve_to_stem
  :straight_to_stem => :stem_to_straight
  :curve_to_stem    => :stem_to_curve
}

// A piece, and which way round it lies. Pieces have grooves on both faces, so a curve can bend to
// either `side`. For a switch, that's as seen from its stem.
pub data Shape { kind: Kind, side: Side = :left, way: Way = :stem_to_straight }
pub Shape is Json

// A line comes into a piece by its entry, and leaves by its exit.
pub type End = entry | exit | spare
pub End is Json

// The center line of a pair of grooves. It turns evenly, by `turn` degrees in all.
pub data Rail { start: Pose, length: F64, turn: F64 = 0.0 }

pub fn Rail.pose_at(self, distance: F64) -> Pose {
  if @turn == 0.0 { return @start.ahead(distance) }
  turned = @turn * distance / @length
  chord = 2.0 * @radius() * (turned.abs() / 2.0).to_radians().sin()
  @start.turned(turned / 2.0).ahead(chord).turned(turned / 2.0)
}

pub fn Rail.radius(self) -> F64 { @length / @turn.abs().to_radians() }

pub fn Rail.finish(self) -> Pose { @pose_at(@length) }

pub fn Rail.reversed(self) -> Rail {
  Rail { start: @finish().reversed(), length: @length, turn: -@turn }
}

// A piece on the floor. `start` is at its entry, and faces into it.
pub data Piece { shape: Shape, start: Pose = Pose {} }
pub Piece is Json

// The rail from the entry to the exit.
pub fn Piece.rail(self) -> Rail {
  turn = @shape.side.sign * curve_degrees
  match (@shape.kind, @shape.way) {
    (:large_curve | :small_curve, _) => Rail { start: @start, length: @shape.kind.length, turn }
    (:switch, :stem_to_curve) => Rail { start: @start, length: large_curve_length, turn }
    (:switch, :curve_to_stem) => Rail { start: @start, length: large_curve_length, turn: -turn }
    else => Rail { start: @start, length: @shape.kind.length }
  }
}

// A switch's other rail, from its stem to its spare end.
pub fn Piece.spare_rail(self) -> Rail? {
  if @shape.kind != :switch { return none }
  stem = if @shape.way.starts_at_stem() { @start } else { @rail().finish().reversed() }
  if @shape.way is :stem_to_curve | :curve_to_stem {
    Rail { start: stem, length: Kind.switch.length }
  } else {
    Rail { start: stem, length: large_curve_length, turn: @shape.side.sign * curve_degrees }
  }
}

pub fn Piece.rails(self) -> List<Rail> {
  if @spare_rail() is some(spare) { [@rail(), spare] } else { [@rail()] }
}

// Where an end is, facing out of the piece, or none if the piece has no such end.
pub fn Piece.end(self, end: End) -> Pose? {
  match end {
    :entry => @start.reversed()
    :exit => if @shape.kind == :turntable { none } else { @rail().finish() }
    :spare => @spare_rail()?.finish()
  }
}

pub fn Piece.ends(self) -> List<Pose> { End.all.filter_map(end => @end(end)) }

// Whether two pieces are the same wood in the same place, whichever way a line runs through each.
// Only rounding may come between them.
pub fn Piece.lies_as(self, other: Piece) -> Bool {
  if @shape.kind != other.shape.kind { return false }
  if @start.at.distance(other.start.at) > 2.0 * @shape.kind.length { return false }
  theirs = other.ends()
  @ends().all(a => theirs.any(b => {
    a.at.distance(b.at) < 0.001 and turn_between(a.heading, b.heading).abs() < 0.001
  }))
}

// The same wood in the same place, for a line that runs the other way. It isn't for a turntable.
pub fn Piece.reversed(self) -> Piece {
  var shape = @shape
  if shape.kind.is_curve() {
    shape.side = if shape.side == :left { :right } else { :left }
  }

  if shape.kind == :switch { shape.way = shape.way.reversed() }
  Piece { shape, start: @rail().finish().reversed() }
}

pub fn Piece.shifted(self, way: Point) -> Piece {
  Piece { shape: @shape, start: Pose { ..@start, at: @start.at + way } }
}

pub fn Piece.middle(self) -> Pose {
  rail = @rail()
  rail.pose_at(rail.length / 2.0)
}

pub fn length_of(pieces: [Piece]) -> F64 { pieces.sum(piece => piece.rail().length) }

pub fn backward(pieces: [Piece]) -> List<Piece> { pieces.reversed().map(piece => piece.reversed()) }

// The two ends of a row of pieces. Both face the way that it runs.
pub fn start_of(pieces: [Piece]) -> Pose { pieces[0].start }
pub fn finish_of(pieces: [Piece]) -> Pose { pieces[pieces.size - 1].rail().finish() }

// A row's entry or its exit, facing out of it.
pub fn tip_of(pieces: [Piece], end: End) -> Pose {
  if end == :entry { start_of(pieces).reversed() } else { finish_of(pieces) }
}
