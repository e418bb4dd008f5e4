// The words for laying a railway by hand. Pieces are numbered from 1, in the layout's order.
import ./geometry { Point, Pose, turn_between }
import ./layout { Layout, Tip, entry_of, exit_of }
import ./pieces { End, Piece }
import ./railway { Railway, Stretch }
import ./report { name_of }
import ./sighting { Sighting }

// A joint that's bent by more than this many degrees doesn't show which way its piece heads.
const slight_bend = 2.0

// One or more like pieces in a row, from `first` to `last`.
pub data Step { first: Size, last: Size, text: Text }

pub fn Step.numbers(self) -> Text {
  if @first == @last { "{@first + 1}" } else { "{@first + 1}–{@last + 1}" }
}

pub data Chapter {
  title: Text,
  // This is none if an earlier piece shows where to start.
  sighting: Sighting? = none,
  opening: Text = "",
  steps: List<Step>,
  closing: Text = "",
}

pub fn chapters_for(built: Railway) -> List<Chapter> {
  var chapters = List<Chapter>()
  for i, stretch in built.stretches {
    if stretch.size == 0 { continue }
    sighting = sighting_for(stretch, built)
    chapters.push(Chapter {
      title: name_of(built.stretches, i),
      sighting,
      opening: opening_of(earlier_tip(stretch, built.layout), sighting),
      steps: steps_of(stretch, built.layout),
      closing: closing_of(stretch, built.layout),
    })
  }

  turntables = turntable_steps(built.layout)
  if not turntables.is_empty() {
    chapters.push(Chapter { title: "Turntables", steps: turntables })
  }

  chapters
}

// The end of an earlier piece that a line starts from.
fn earlier_tip(stretch: Stretch, laid: Layout) -> Tip? {
  tip = try laid.joints.get(entry_of(stretch.first))
  if tip.piece < stretch.first { tip } else { none }
}

fn sighting_for(stretch: Stretch, built: Railway) -> Sighting? {
  laid = built.layout
  start = laid.pieces[stretch.first].start
  if earlier_tip(stretch, laid) is some(host) {
    free_ends = End.all
      .map(end => Tip { ..host, end })
      .filter(tip => not (laid.joints.get(tip) is some(other) and other.piece < stretch.first))
      .filter_map(tip => laid.pose(tip))
    if free_ends is [only] and turn_between(only.heading, start.heading).abs() <= slight_bend {
      return none
    }
  }

  Sighting(start, built.room)
}

fn opening_of(host: Tip?, sighting: Sighting?) -> Text {
  joint = host.map(tip => "at the free end of piece {tip.piece + 1}")
  "Start {[joint, sighting?.in_words()].filter_map(words => words).join(". That's ")}."
}

fn closing_of(stretch: Stretch, laid: Layout) -> Text {
  last = stretch.first + stretch.size - 1
  match (stretch.outcome, laid.joints.get(exit_of(last))) {
    (:closed | :linked, some(tip)) =>
      "Ease the joints until piece {last + 1} meets piece {tip.piece + 1}."
    (:unfinished, some(tip)) if stretch.role == :reversing_loop => "Ease the joints until piece {last + 1} meets piece {tip.piece + 1}. The track starts short of your drawing."
    (:unfinished, _) => "The track stops here, short of your drawing."
    (:lacks_switch, _) => "This isn't fully joined to the rest, for want of a switch."
    else => ""
  }
}

fn steps_of(stretch: Stretch, laid: Layout) -> List<Step> {
  var steps = List<Step>()
  var first = stretch.first
  end = stretch.first + stretch.size
  for last in stretch.first..end {
    piece = laid.pieces[last]
    is_repeated = last + 1 < end and laid.pieces[last + 1].shape == piece.shape
    if is_repeated and piece.shape.kind != :switch { continue }
    steps.push(Step {
      first,
      last,
      text: piece.shape.kind.counted(last + 1 - first) + manner(piece),
    })

    first = last + 1
  }

  steps
}

// How a piece lies, as seen by someone who's following the line.
fn manner(piece: Piece) -> Text {
  turn = piece.rail().turn
  bend = if turn == 0.0 {
    "going straight"
  } else if turn < 0.0 {
    "bending left"
  } else {
    "bending right"
  }

  spare = piece.end(:spare) else return if turn == 0.0 { "" } else { ", {bend}" }
  first = if piece.shape.way.starts_at_stem() { "single end first" } else { "forked end first" }
  ", {first}, {bend}, with its free arm on the {side_of(spare.at, piece.middle())}"
}

fn side_of(point: Point, from: Pose) -> Str {
  if turn_between(from.heading, from.at.heading_to(point)) < 0.0 { "left" } else { "right" }
}

fn turntable_steps(laid: Layout) -> List<Step> {
  var steps = List<Step>()
  for i, piece in laid.pieces {
    if piece.shape.kind != :turntable { continue }
    place = laid.joints.get(entry_of(i)).map(tip => ", on the end of piece {tip.piece + 1}")
    steps.push(Step { first: i, last: i, text: "1 turntable{place else ""}" })
  }

  steps
}

// Where a piece's number goes. That's its middle, unless a bridge's span is there.
pub fn label_place(piece: Piece, laid: Layout) -> Point {
  rail = piece.rail()
  spans = laid.pieces.filter(other => other.shape.kind == :bridge).map(bridge => bridge.middle().at)
  places = [0.5, 0.2, 0.8].map(share => rail.pose_at(rail.length * share).at)
  places.first_where(place => spans.all(span => span.distance(place) > 60.0)) else places[0]
}
