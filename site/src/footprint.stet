// The floor that a piece needs. A row of discs keeps a little space beside it, and is quick to
// test. The discs miss its corners, so a near thing is settled by the piece's outline.
import ./geometry { Point, Pose, direction }
import ./pieces { Kind, Piece, Rail }
import ./room { Room }
import ./slabs { Level, Slab, bridge_span, can_cross, slabs_of }
import ./toy_box { Play, kink }
import ./trail { Trail }

// The discs are a little wider than the track, to cover the notches between them. They stop just
// short of each end, so that two pieces that are joined don't count as touching.
const disc_radius = 23.5
const end_margin = 24.0
const widest_spacing = 30.0

// Walls and furniture are kept further off, since their corners would fit between the discs.
const wall_margin = 8.0

// No corner of a piece sticks out further than this from its discs. It's more than `wall_margin`.
const overhang = 10.0

// A joint that's bent as far as it goes pinches its inner corners together by nearly this much.
const joint_pinch = 2.0

data Disc { at: Point, radius: F64 = disc_radius, level: Level = :floor }

// All of the discs and the wood are within `reach` of `center`.
pub type Footprint {
  center: Point,
  reach: F64,
  discs: List<Disc>,
  piece: Piece? = none,
  ends: List<Pose> = [],
}

pub fn Footprint.new(piece: Piece) -> Footprint {
  center = piece.middle().at
  discs: List<Disc> = if piece.shape.kind == :turntable {
    [Disc { at: center, radius: Kind.turntable.length / 2.0 - 2.0 }]
  } else {
    piece.rails().flat_map(rail => discs_along(rail, is_bridge: piece.shape.kind == :bridge))
  }

  reach = discs.map(disc => disc.at.distance(center) + disc.radius + overhang).max() else 0.0
  Footprint { center, reach, discs, piece, ends: piece.ends() }
}

fn discs_along(rail: Rail, is_bridge: Bool = false) -> List<Disc> {
  covered = rail.length - 2.0 * end_margin
  gaps = (covered / widest_spacing).ceil().to_int_clamped(1, 100)
  List.filled_by(gaps + 1, i => {
    along = end_margin + covered * F64(i) / F64(gaps)
    is_in_middle = (along - rail.length / 2.0).abs() < bridge_span / 2.0
    level: Level = if not is_bridge { :floor } else if is_in_middle { :span } else { :ramp }
    Disc { at: rail.pose_at(along).at, level }
  })
}

// Takes the footprint of a piece that starts at the origin, and gives it for one that starts here.
pub fn Footprint.moved_to(self, start: Pose) -> Footprint {
  unit = direction(start.heading)
  Footprint {
    center: start.at + @center.turned_by(unit),
    reach: @reach,
    discs: @discs.map(disc => Disc { ..disc, at: start.at + disc.at.turned_by(unit) }),
    piece: @piece.map(piece => Piece { shape: piece.shape, start }),
    ends: @ends.map(end => {
      Pose { at: start.at + end.at.turned_by(unit), heading: start.heading + end.heading }
    }),
  }
}

pub fn Footprint.include(edit self, other: Footprint) {
  @reach = max(@reach, @center.distance(other.center) + other.reach)
  @discs.extend(other.discs)
}

pub fn Footprint.overlaps(self, other: Footprint) -> Bool {
  are_within(@center, other.center, @reach + other.reach)
    and @discs_come_within(2.0 * overhang, other)
    and (@discs_come_within(0.0, other) or @outline_overlaps(other))
}

fn Footprint.discs_come_within(self, gap: F64, other: Footprint) -> Bool {
  for a in @discs {
    if not are_within(a.at, other.center, a.radius + other.reach + gap) { continue }
    for b in other.discs {
      if are_within(a.at, b.at, a.radius + b.radius + gap) and not can_cross(a.level, b.level) {
        return true
      }
    }
  }

  false
}

fn Footprint.outline_overlaps(self, other: Footprint) -> Bool {
  // The search asks this of every joint that it makes, and there the discs miss only a graze.
  if @ends.any(a => other.ends.any(b => are_flush(a, b))) { return false }

  could_join = @ends.any(a => other.ends.any(b => Play.worn.allows(a, b)))
  slack = if could_join { joint_pinch } else { 0.0 }
  theirs = other.slabs()
  @slabs()
    .any(a => theirs.any(b => not can_cross(a.level, b.level) and a.overlaps(b, slack: slack)))
}

fn are_flush(a: Pose, b: Pose) -> Bool { are_within(a.at, b.at, 0.001) and kink(a, b) < 0.001 }

fn Footprint.slabs(self) -> List<Slab> {
  if @piece is some(piece) { slabs_of(piece) } else { [] }
}

// Whether it's inside the walls, and off the furniture.
pub fn Footprint.fits_in(self, room: Room) -> Bool {
  if room.has_space(@center, @reach) or @discs_keep_off(room, overhang) { return true }
  @discs_keep_off(room, wall_margin) and @slabs().all(slab => {
    slab.corners.all(corner => room.has_space(corner, 0.0))
      and not room.furniture.any(block => slab.overlaps(Slab.under(block)))
  })
}

fn Footprint.discs_keep_off(self, room: Room, gap: F64) -> Bool {
  @discs.all(disc => room.has_space(disc.at, disc.radius + gap))
}

fn are_within(a: Point, b: Point, distance: F64) -> Bool {
  a.squared_distance(b) < distance * distance
}

// The floor that's within `reach` of any point of these trails.
pub data Corridor { trails: List<Trail>, reach: F64 }

fn Corridor.holds(self, footprint: Footprint) -> Bool {
  @has_space(footprint.center, footprint.reach)
    or footprint.discs.all(disc => @has_space(disc.at, disc.radius + overhang))
}

fn Corridor.has_space(self, center: Point, radius: F64) -> Bool {
  radius < @reach and @trails.any(trail => trail.comes_within(@reach - radius, center))
}

// A room, and the track that's already in it. If it has a corridor, track has to keep to that.
pub data Ground { room: Room, taken: List<Footprint> = [], corridor: Corridor? = none }

pub fn Ground.is_free(self, footprint: Footprint) -> Bool {
  footprint.fits_in(@room)
    and not @taken.any(other => other.overlaps(footprint))
    and @corridor?.holds(footprint) != false
}

// Whether track could start here, with a little room to turn.
pub fn Ground.is_open(self, at: Point) -> Bool {
  radius = disc_radius + 8.0
  @is_free(Footprint { center: at, reach: radius, discs: [Disc { at, radius }] })
}

pub fn Ground.cover(edit self, pieces: [Piece]) {
  for piece in pieces { @taken.push(Footprint(piece)) }
}

pub fn Ground.uncover(edit self, pieces: [Piece]) {
  @taken.retain(footprint => not (footprint.piece is some(piece) and pieces.has(piece)))
}

// The end of the track here that would be joined to this one. Both face out of their pieces.
pub fn Ground.end_meeting(self, end: Pose, play: Play) -> Pose? {
  for footprint in @taken {
    if footprint.ends.first_where(other => play.allows(end, other)) is some(found) { return found }
  }

  none
}

// Whether all of these could be laid, without touching each other or anything that's here.
pub fn Ground.has_space(self, pieces: [Piece]) -> Bool {
  footprints = pieces.map(piece => Footprint(piece))
  for i, footprint in footprints {
    if not @is_free(footprint) or footprints[..i].any(other => other.overlaps(footprint)) {
      return false
    }
  }

  true
}
