// The words for laying a railway by hand. Pieces are numbered from 1, in the layout's order.
import ./changes { Changes }
import ./geometry { Point, Pose, turn_between }
import ./layout { Layout, Tip, entry_of, exit_of }
import ./pieces { End, Piece }
import ./railway { Railway, Stretch }
import ./report { name_of }
import ./sighting { Sighting }

// A joint that's bent by more than this many degrees doesn't show which way its piece heads.
const slight_bend = 2.0

// One or more like pieces in a row, from `first` to `last`. A piece that's to be taken up goes by
// its place in that list.
pub data Step { first: Size, last: Size, text: Text, is_take_up: Bool = false }

pub fn Step.numbers(self) -> Text {
  if @is_take_up { return letter_for(@first) }
  if @first == @last { "{@first + 1}" } else { "{@first + 1}–{@last + 1}" }
}

// After Z come AA, AB and so on.
pub fn letter_for(index: Size) -> Text {
  lead = if index < 26 { "" } else { letter_for(index / 26 - 1) }
  "{lead}{Char(u8(65 + index % 26))}"
}

expect [0, 25, 26, 27, 701, 702].map(i => letter_for(i)) == ["A", "Z", "AA", "AB", "ZZ", "AAA"]

pub data Chapter {
  title: Text,
  // This is none if an earlier piece shows where to start.
  sighting: Sighting? = none,
  opening: Text = "",
  steps: List<Step>,
  closing: Text = "",
}

// Pieces that are laid one after another, from `first` to `last`, each joined to the next.
data Row { first: Size, last: Size }

// How to get from the kept track to this railway.
pub fn changes_for(built: Railway, changes: Changes) -> List<Chapter> {
  laying = chapters_for(built, is_kept: changes.is_kept)
  if changes.to_take_up.is_empty() { return laying }
  steps = List.filled_by(changes.to_take_up.size, i => {
    Step { first: i, last: i, text: changes.to_take_up[i].shape.kind.counted(1), is_take_up: true }
  })

  opening = "Each letter marks where a piece lies now. Leave the other pieces just as they are."
  [Chapter { title: "Take up", opening, steps }] + laying
}

// `is_kept` says which pieces are down already, if any are.
pub fn chapters_for(built: Railway, is_kept: [Bool] = []) -> List<Chapter> {
  var chapters = List<Chapter>()
  for i, stretch in built.stretches {
    for row in rows_of(stretch, built.layout, is_kept) {
      sighting = sighting_for(row, built, is_kept)
      chapters.push(Chapter {
        title: name_of(built.stretches, i),
        sighting,
        opening: opening_of(earlier_tip(row, built.layout, is_kept), sighting),
        steps: steps_of(row, built.layout),
        closing: closing_of(row, stretch, built.layout, is_kept),
      })
    }
  }

  turntables = turntable_steps(built.layout).filter(step => is_kept.get(step.first) != true)
  if not turntables.is_empty() {
    chapters.push(Chapter { title: "Turntables", steps: turntables })
  }

  chapters
}

// An unfinished line may have a break in it, if it's built on kept track.
fn rows_of(stretch: Stretch, laid: Layout, is_kept: [Bool]) -> List<Row> {
  var rows = List<Row>()
  for piece in stretch.first..stretch.first + stretch.size {
    if is_kept.get(piece) == true { continue }
    if rows.last() is some(row) and row.last + 1 == piece and laid.is_unbroken(row.last, piece) {
      rows[rows.size - 1].last = piece
    } else {
      rows.push(Row { first: piece, last: piece })
    }
  }

  rows
}

// Whether the piece that has this end is on the floor before a row is begun.
fn is_down(tip: Tip, row: Row, is_kept: [Bool]) -> Bool {
  tip.piece < row.first or is_kept.get(tip.piece) == true
}

// The end of an earlier piece that a row starts from.
fn earlier_tip(row: Row, laid: Layout, is_kept: [Bool]) -> Tip? {
  tip = try laid.joints.get(entry_of(row.first))
  if is_down(tip, row, is_kept) { tip } else { none }
}

fn sighting_for(row: Row, built: Railway, is_kept: [Bool]) -> Sighting? {
  laid = built.layout
  start = laid.pieces[row.first].start
  if earlier_tip(row, laid, is_kept) is some(host) {
    free_ends = End.all
      .map(end => Tip { ..host, end })
      .filter(tip => not (laid.joints.get(tip) is some(other) and is_down(other, row, is_kept)))
      .filter_map(tip => laid.pose(tip))
    if free_ends is [only] and turn_between(only.heading, start.heading).abs() <= slight_bend {
      return none
    }
  }

  Sighting(start, built.room)
}

fn opening_of(host: Tip?, sighting: Sighting?) -> Text {
  joint = host.map(tip => "at the free end of piece {tip.piece + 1}")
  "Start {[joint, sighting?.in_words()].filter_map(words => words).join(". That's ")}."
}

fn closing_of(row: Row, stretch: Stretch, laid: Layout, is_kept: [Bool]) -> Text {
  last = row.last
  match (stretch.outcome, laid.joints.get(exit_of(last))) {
    (_, some(tip)) if is_kept.get(tip.piece) == true => easing(last, tip)
    (:closed | :linked, some(tip)) => easing(last, tip)
    (:unfinished, some(tip)) if stretch.role == :reversing_loop =>
      "{easing(last, tip)} The track starts short of your drawing."
    (:unfinished, _) => "The track stops here, short of your drawing."
    (:lacks_switch, _) => "This isn't fully joined to the rest, for want of a switch."
    else => ""
  }
}

fn easing(last: Size, met: Tip) -> Text {
  "Ease the joints until piece {last + 1} meets piece {met.piece + 1}."
}

fn steps_of(row: Row, laid: Layout) -> List<Step> {
  var steps = List<Step>()
  var first = row.first
  for last in row.first..=row.last {
    piece = laid.pieces[last]
    is_repeated = last < row.last and laid.pieces[last + 1].shape == piece.shape
    if is_repeated and piece.shape.kind != :switch { continue }
    steps.push(Step {
      first,
      last,
      text: piece.shape.kind.counted(last + 1 - first) + manner(piece),
    })

    first = last + 1
  }

  steps
}

// How a piece lies, as seen by someone who's following the line.
fn manner(piece: Piece) -> Text {
  turn = piece.rail().turn
  bend = if turn == 0.0 {
    "going straight"
  } else if turn < 0.0 {
    "bending left"
  } else {
    "bending right"
  }

  spare = piece.end(:spare) else return if turn == 0.0 { "" } else { ", {bend}" }
  first = if piece.shape.way.starts_at_stem() { "single end first" } else { "forked end first" }
  ", {first}, {bend}, with its free arm on the {side_of(spare.at, piece.middle())}"
}

fn side_of(point: Point, from: Pose) -> Str {
  if turn_between(from.heading, from.at.heading_to(point)) < 0.0 { "left" } else { "right" }
}

fn turntable_steps(laid: Layout) -> List<Step> {
  var steps = List<Step>()
  for i, piece in laid.pieces {
    if piece.shape.kind != :turntable { continue }
    place = laid.joints.get(entry_of(i)).map(tip => ", on the end of piece {tip.piece + 1}")
    steps.push(Step { first: i, last: i, text: "1 turntable{place else ""}" })
  }

  steps
}

// Where a piece's number goes. That's its middle, unless a bridge's span is there.
pub fn label_place(piece: Piece, laid: Layout) -> Point {
  rail = piece.rail()
  spans = laid.pieces.filter(other => other.shape.kind == :bridge).map(bridge => bridge.middle().at)
  places = [0.5, 0.2, 0.8].map(share => rail.pose_at(rail.length * share).at)
  places.first_where(place => spans.all(span => span.distance(place) > 60.0)) else places[0]
}
