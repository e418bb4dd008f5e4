// The record of the track that's on the real floor. It's saved with the drawing.
import json { Json }
import ./layout { Layout, Tip, entry_of, exit_of }
import ./lines { Line }
import ./pieces { End, Piece }
import ./planner { Role }
import ./railway { Railway }
import ./room { Spot }
import ./toy_box { Play }

// A dead end. `drawn` is where its stroke stops.
pub data KeptEnd { end: End, drawn: Spot, turntable: Piece? = none }
pub KeptEnd is Json

pub data KeptLine {
  role: Role,
  strokes: List<List<Spot>>,
  // The kept lines that it branches from, by their indexes.
  hosts: List<Size>,
  pieces: List<Piece>,
  dead_ends: List<KeptEnd>,
  // The tightest play that its joints allow.
  needs: Play,
} where pieces.size >= 1

pub KeptLine is Json

pub fn KeptLine.turntables(self) -> List<Piece> { @dead_ends.filter_map(end => end.turntable) }

pub fn KeptLine.all_pieces(self) -> List<Piece> { @pieces + @turntables() }

// Records a railway that fits. It was built from these lines, which were read from these strokes.
pub fn record_of(built: Railway, all_lines: [Line], strokes: [List<Spot>]) -> List<KeptLine> {
  require built.is_complete() and built.stretches.size == all_lines.size

  List.filled_by(all_lines.size, index => {
    (line, stretch) = (all_lines[index], built.stretches[index])
    (first, last) = (stretch.first, stretch.first + stretch.size - 1)
    tips = [entry_of(first), exit_of(last)]
    KeptLine {
      role: stretch.role,
      strokes: line.strokes.map(i => strokes[i]),
      hosts: tips.filter_map(tip => host_at(tip, built)).filter(host => host != index),
      pieces: built.layout.pieces[first..=last],
      dead_ends: tips.filter_map(tip => kept_end(tip, built)),
      needs: play_needed(built.layout, first, last),
    }
  })
}

// The line that has the switch which this end is joined to.
fn host_at(tip: Tip, built: Railway) -> Size? {
  other = try built.layout.joints.get(tip)
  if other.end != :spare { return none }
  built.stretches.find_where(it => it.first <= other.piece < it.first + it.size)
}

fn kept_end(tip: Tip, built: Railway) -> KeptEnd? {
  laid = built.layout
  pose = try laid.pose(tip)
  found = try built.dead_ends.first_where(end => laid.box.play.allows(pose, end.pose.reversed()))
  turntable = laid.joints.get(tip).map(other => laid.pieces[other.piece])
  KeptEnd { end: tip.end, drawn: Spot.near(found.drawn), turntable }
}

// The joint at a switch's spare end belongs to the line that branches there.
fn play_needed(laid: Layout, first: Size, last: Size) -> Play {
  var needed = Play.snug
  for tip, other in laid.joints {
    if tip.end == :spare or not (first <= tip.piece <= last) { continue }
    (some(a), some(b)) = (laid.pose(tip), laid.pose(other)) else panic("a joint is at two ends")
    least = Play.all.first_where(play => play.allows(a, b) and play.allows(b, a))
      else panic("a joint is within the box's play")
    if least.gap > needed.gap { needed = least }
  }

  needed
}
