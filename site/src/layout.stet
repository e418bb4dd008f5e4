// The track that's on the floor. The search only proposes pieces. This file decides which of them
// may be laid, which ends are joined, and whether a loop is closed.
import ./geometry { Pose }
import ./pieces { End, Kind, Piece }
import ./toy_box { Play, ToyBox, kink }

// One end of one piece, which is known by its place in the layout.
pub data Tip { piece: Size, end: End }

fn pose_of(pieces: [Piece], tip: Tip) -> Pose? { (try pieces.get(tip.piece)).end(tip.end) }

fn can_join(pieces: [Piece], play: Play, a: Tip, b: Tip) -> Bool {
  first = pose_of(pieces, a) else return false
  second = pose_of(pieces, b) else return false
  play.allows(first, second) and play.allows(second, first)
}

pub type Layout {
  pub readonly box: ToyBox,
  pub readonly pieces: List<Piece> = [],
  // Each joint is in here twice, once from each side.
  pub readonly joints: Map<Tip, Tip> = Map(),
}
  // A layout never uses more of any piece than the box holds.
  claim every kind: Kind {
    @pieces.count(piece => piece.shape.kind == kind) <= @box.count(kind)
  }
  // No joint needs more play than the box's track has.
  claim every a, b in @joints { can_join(@pieces, @box.play, a, b) }
  // A joint ties two different pieces, and no end is in two joints.
  claim every a, b in @joints { a.piece != b.piece and @joints.get(b) == a }

pub fn Layout.new(box: ToyBox) -> Layout {
  claim identical(result.box, box) and result.pieces.is_empty()

  Layout { box }
}

pub fn Layout.used(self, kind: Kind) -> Int { @pieces.count(piece => piece.shape.kind == kind) }

pub fn Layout.spare(self, kind: Kind) -> Int {
  claim 0 <= result <= @box.count(kind)

  @box.count(kind) - @used(kind)
}

pub fn Layout.pose(self, tip: Tip) -> Pose? { pose_of(@pieces, tip) }

// Puts a piece down, and joins it to whichever open ends it meets. Returns false if the box has no
// more of its kind.
pub fn Layout.lay(edit self, piece: Piece) -> Bool {
  claim result == (old @used(piece.shape.kind) < @box.count(piece.shape.kind))
  claim if result { identical(@pieces, old @pieces + [piece]) } else { identical(self, old self) }
  claim identical(@box, old @box)

  if @spare(piece.shape.kind) == 0 { return false }
  newest = @pieces.size
  @pieces.push(piece)
  for end in End.all { @join(Tip { piece: newest, end }) }

  true
}

fn Layout.join(edit self, tip: Tip) {
  claim identical(@pieces, old @pieces) and identical(@box, old @box)

  if @joints.has(tip) { return }
  for piece in 0..tip.piece {
    for end in End.all {
      other = Tip { piece, end }
      if not @joints.has(other) and can_join(@pieces, @box.play, tip, other) {
        @joints[tip] = other
        @joints[other] = tip
        return
      }
    }
  }
}

pub fn entry_of(piece: Size) -> Tip { Tip { piece, end: :entry } }
pub fn exit_of(piece: Size) -> Tip { Tip { piece, end: :exit } }

// The rule for a joint, in millimeters and degrees, without the code that applies it.
spec fn is_within_play(layout: Layout, a: Tip, b: Tip) -> Bool {
  from = layout.pieces.get(a.piece)?.end(a.end) else return false
  to = layout.pieces.get(b.piece)?.end(b.end) else return false
  (across, down) = (from.at.x - to.at.x, from.at.y - to.at.y)
  bend = (to.heading - (from.heading + 180.0) + 180.0).floor_mod(360.0) - 180.0
  (across * across + down * down).sqrt() <= layout.box.play.gap
    and bend.abs() <= layout.box.play.bend
}

// Whether each of the pieces from `first` to `last` is joined to the next.
pub fn Layout.is_unbroken(self, first: Size, last: Size) -> Bool {
  claim result == (every i in first..last { @joints.get(exit_of(i)) == entry_of(i + 1) })
  claim if result {
    every i in first..last { is_within_play(self, exit_of(i), entry_of(i + 1)) }
  }

  for piece in first..last {
    if @joints.get(exit_of(piece)) != entry_of(piece + 1) { return false }
  }

  true
}

// Whether the pieces from `first` to `last` come back to one of themselves: to their start, or to a
// switch along the way.
pub fn Layout.closes_loop(self, first: Size, last: Size) -> Bool {
  // A loop is called closed only when its last gap, and every other, is within the play.
  claim if result {
    @joints.get(exit_of(last)) is some(back)
      and first <= back.piece < last
      and is_within_play(self, exit_of(last), back)
  }

  claim if result {
    every i in first..last { is_within_play(self, exit_of(i), entry_of(i + 1)) }
  }

  back = @joints.get(exit_of(last)) else return false
  first <= back.piece < last and @is_unbroken(first, last)
}

// Whether the pieces from `first` to `last` leave other track and come back to it, as a passing
// loop does.
pub fn Layout.links_up(self, first: Size, last: Size) -> Bool {
  claim if result {
    @joints.get(entry_of(first)) is some(from)
      and not (first <= from.piece <= last)
      and is_within_play(self, entry_of(first), from)
  }

  claim if result {
    @joints.get(exit_of(last)) is some(to)
      and not (first <= to.piece <= last)
      and is_within_play(self, exit_of(last), to)
  }

  claim if result {
    every i in first..last { is_within_play(self, exit_of(i), entry_of(i + 1)) }
  }

  from = @joints.get(entry_of(first)) else return false
  to = @joints.get(exit_of(last)) else return false
  not (first <= from.piece <= last or first <= to.piece <= last) and @is_unbroken(first, last)
}

// Whether the pieces from `first` to `last` lead on from the spare end of an earlier switch.
pub fn Layout.branches_off(self, first: Size, last: Size) -> Bool {
  claim if result {
    @joints.get(entry_of(first)) is some(from)
      and from.piece < first
      and @pieces.get(from.piece)?.shape.kind == :switch
      and is_within_play(self, entry_of(first), from)
  }

  claim if result {
    every i in first..last { is_within_play(self, exit_of(i), entry_of(i + 1)) }
  }

  from = @joints.get(entry_of(first)) else return false
  from.piece < first and from.end == :spare and @is_unbroken(first, last)
}

// The most that any joint is bent, in degrees.
pub fn Layout.sharpest_bend(self) -> F64 {
  var sharpest = 0.0
  for a, b in @joints {
    if (@pose(a), @pose(b)) is (some(from), some(to)) { sharpest = max(sharpest, kink(from, to)) }
  }

  sharpest
}
