// All that a person has drawn. The same drawing always gives the same track, so the only pieces
// here are those that are on the real floor.
import json { Json }
import ./geometry { Point }
import ./joins { Join, among, joins_for }
import ./kept { KeptLine, record_of }
import ./lines { Line }
import ./pieces { Piece }
import ./railway { DeadEnd, Railway }
import ./reading { read }
import ./retracing { new_parts }
import ./room { Block, Room, Spot, playroom }
import ./scribble { Scribble }
import ./sliding { Shift }
import ./trail { Trail }

// These are in millimeters.
const tap_size = 40.0
const rubber_reach = 130.0
const direct_hit = 25.0
pub const stroke_drift = 50.0

// A drawing that was saved long ago has its requests at the ends of the track, up to this far off.
const old_request_reach = 250.0

pub data Drawing {
  room: Room = playroom,
  strokes: List<List<Spot>> = [],
  // The dead ends at which a turntable has been asked for.
  turntables: List<Spot> = [],
  // The example that greets a newcomer makes way for the first thing that they draw.
  is_welcome: Bool = false,
  kept: List<KeptLine> = [],
  // How far the strokes have slid since the track was last kept. The record doesn't go with them.
  slid_by: Shift = Shift {},
  joins: List<Join> = [],
  // How far they've slid in all. On open floor, the search goes by where they were.
  moved_by: Shift = Shift {},
}

pub Drawing is Json

// Whether a gesture stayed where it began.
pub fn is_tap(path: [Point]) -> Bool { path.all(point => point.distance(path[0]) < tap_size) }

// The strokes to show and to build. One that's beyond a floor that has been made smaller is saved,
// for when there's room again.
pub fn Drawing.paths(self) -> List<List<Point>> {
  @strokes_in_sight().map(stroke => path_of(stroke))
}

pub fn Drawing.strokes_in_sight(self) -> List<List<Spot>> {
  @strokes.filter(stroke => @is_in_sight(stroke))
}

// The indexes of those strokes.
fn Drawing.indexes_in_sight(self) -> List<Size> {
  List.filled_by(@strokes.size, i => Size(i)).filter(i => @is_in_sight(@strokes[i]))
}

pub fn Drawing.scribble(self) -> Scribble {
  in_sight = @indexes_in_sight()
  Scribble {
    strokes: in_sight.map(i => path_of(@strokes[i])),
    joins: among(in_sight, @joins),
    kept_strokes: List
      .filled_by(in_sight.size, i => Size(i))
      .filter(i => @kept.any(line => line.strokes.has(@strokes[in_sight[i]]))),
    slid_in_all: @moved_by,
  }
}

pub fn Drawing.read_lines(self) -> List<Line> { read(@scribble()) }

fn Drawing.is_in_sight(self, stroke: [Spot]) -> Bool {
  Trail.along(path_of(stroke)) is some(trail) and trail.points.any(point => @room.is_floor(point))
}

pub fn path_of(stroke: [Spot]) -> List<Point> { stroke.map(spot => spot.point()) }

pub fn Drawing.is_blank(self) -> Bool {
  @strokes.is_empty() and @room.furniture.is_empty() and @kept.is_empty()
}

// What only goes over the drawing is left out, and each new part becomes a stroke of its own.
// `shown` is the track that was on the floor plan as it was drawn.
pub fn Drawing.add_stroke(edit self, path: [Point], shown: Railway? = none) {
  on_floor = path.map(point => @room.spot(point).point())
  if is_tap(on_floor) { return }
  if @is_welcome { @clear() }
  for part in new_parts(on_floor, @paths(), @read_lines()) {
    stroke = part.map(Spot.near)
    @push_stroke(if @is_better_reversed(stroke, shown) { stroke.reversed() } else { stroke }, shown)
  }
}

fn Drawing.push_stroke(edit self, stroke: [Spot], shown: Railway?) {
  in_sight = @indexes_in_sight()
  for join in joins_for(path_of(stroke), @paths(), @read_lines(), shown) {
    @joins.push(Join { ..join, stroke: @strokes.size, host: in_sight[join.host] })
  }

  @strokes.push(stroke)
}

// A line is read in the direction of its latest stroke, and a reversing loop that's read backward
// falls into a ring and a branch. That mustn't cut a kept line in two. It doesn't if the stroke
// carries on just one line, from a plain dead end.
fn Drawing.is_better_reversed(self, stroke: [Spot], shown: Railway?) -> Bool {
  if @kept.is_empty() { return false }
  var forward = copy self, backward = copy self
  forward.push_stroke(stroke, shown)
  backward.push_stroke(stroke.reversed(), shown)
  (before, reversed) = (@read_lines(), backward.read_lines().size)
  lead = forward.joins[@joins.size..].first_where(join => join.end == :entry)?.lead else Shift {}
  start = stroke[0].point() + lead.point()
  reversed < forward.read_lines().size
    and (reversed < before.size
      or (reversed == before.size and not lines.leaves_plain_end(start, before)))
}

// Adds furniture between two opposite corners, unless it would be a mere sliver.
pub fn Drawing.add_furniture(edit self, from: Point, to: Point) {
  block = Block.between(@room.spot(from), @room.spot(to))
  if min(block.width(), block.depth()) < tap_size { return }
  if @is_welcome { @clear() }
  @room.furniture.push(block)
}

// Removes the stroke or the furniture that's on top here. On bare floor, a near miss will do.
pub fn Drawing.rub_out(edit self, at: Point) {
  block = @room.furniture.find_last_where(it => it.distance(at) == 0.0)
  reach = if block is none { rubber_reach } else { direct_hit }
  distances = @strokes.map(stroke => {
    if @is_in_sight(stroke) { distance_to(stroke, at) } else { F64.infinity() }
  })

  if distances.min() is some(nearest) and nearest <= reach {
    @remove_stroke(distances.find(nearest) else panic("the least of a list is in it"))
  } else if block is some(index) {
    _ = @room.furniture.remove(index)
  }
}

// A turntable goes with the stroke that's nearest to it, unless another is about as near. One that
// has lapsed always goes with its own, or the stroke that carried that on would get it.
fn Drawing.remove_stroke(edit self, index: Size) {
  tips = @read_lines().flat_map(line => line.dead_ends())
  @turntables = @turntables.filter(request => {
    (owner, tip) = @owner_of(request) else return true
    owner != index or tips.any(other => other.distance(tip) <= stroke_drift)
  })

  @joins = among(List.filled_by(@strokes.size, i => Size(i)).filter(i => i != index), @joins)
  removed = @strokes.remove(index)
  @turntables = @turntables.filter(request => {
    reach = distance_to(removed, request.point()) + stroke_drift
    @strokes.any(stroke => distance_to(stroke, request.point()) <= reach)
  })
}

fn distance_to(stroke: [Spot], point: Point) -> F64 {
  Trail.along(path_of(stroke))?.distance(point) else F64.infinity()
}

// For each request, the tip of the stroke that it was made at. It's none while that's set aside.
pub fn Drawing.requested_tips(self) -> List<Point?> {
  @turntables.map(request => {
    (owner, tip) = try @owner_of(request)
    if @is_in_sight(@strokes[owner]) { tip } else { none }
  })
}

// The stroke that a request was made at, by its index, and which tip of it. Where one stroke
// carries on from another, it's the earlier.
fn Drawing.owner_of(self, request: Spot) -> (Size, Point)? {
  var owner: (Size, Point)? = none
  var best = (old_request_reach, 0.0)
  distances = @strokes.map(stroke => distance_to(stroke, request.point()))
  for index, stroke in @strokes {
    if distances.any(other => other + stroke_drift < distances[index]) { continue }
    path = path_of(stroke)
    for inward in [path, path.reversed()] {
      trail = Trail.along(inward) else continue

      // If furniture or a wall covers the tip, the track ended where the bare floor does.
      bare = trail.points.first_where(point => @room.is_bare_floor(point)) else trail.first()
      to_tip = trail.first().distance(request.point())
      miss = (min(to_tip, bare.distance(request.point())), to_tip)
      if miss < best { (owner, best) = ((index, trail.first()), miss) }
    }
  }

  owner
}

// Asks for a turntable, or withdraws the request. That's kept at the end of the stroke, which stays
// put however the track is fitted.
pub fn Drawing.toggle_turntable(edit self, end: DeadEnd) {
  if end.is_wanted() { @withdraw_turntables([end]) } else { @turntables.push(Spot.near(end.drawn)) }
}

pub fn Drawing.withdraw_turntables(edit self, ends: [DeadEnd]) {
  for index in reverse 0..@turntables.size {
    if ends.any(end => end.requests.has(index)) { _ = @turntables.remove(index) }
  }
}

// How far `slide` would take the drawing. Strokes that are set aside count too.
pub fn Drawing.allowed_shift(self, wanted: Shift) -> Shift {
  wanted.allowed(@strokes.flat_map(stroke => stroke), @room)
}

// Moves the strokes and the requests for turntables, as far as the walls let them go.
pub fn Drawing.slide(edit self, wanted: Shift) {
  spec gone = old @allowed_shift(wanted)

  // Every point goes the same way, so no stroke changes its shape, its size or its place among the
  // others.
  claim @strokes.size == old @strokes.size
  claim every i, stroke in old @strokes {
    @strokes[i].size == stroke.size
      and (every j, spot in stroke {
        @strokes[i][j].x == spot.x + gone.x and @strokes[i][j].y == spot.y + gone.y
      })
  }

  // Nothing leaves the floor, or goes further out.
  claim every stroke in old @strokes {
    every spot in stroke { gone.suits(spot, @room) }
  }

  // The floor, the furniture and the record of the real track stay as they are.
  claim identical(@room, old @room) and identical(@kept, old @kept)
  claim if gone == Shift {} { identical(self, old self) } else { not @is_welcome }

  shift = @allowed_shift(wanted)
  if shift == Shift {} { return }
  @strokes = @strokes.map(stroke => shift.applied_to(stroke))

  // A request may be a little beyond its stroke. Only strokes stop the move, so it waits at the
  // wall.
  @turntables = @turntables.map(request => Spot.near(request.point() + shift.point()))
  @slid_by = Shift { x: @slid_by.x + shift.x, y: @slid_by.y + shift.y }
  @moved_by = Shift { x: @moved_by.x + shift.x, y: @moved_by.y + shift.y }
  @is_welcome = false
}

// Whether a stroke that was kept is still drawn, but somewhere else.
pub fn Drawing.has_moved(self, kept: [Spot]) -> Bool {
  @slid_by != Shift {} and @strokes.any(stroke => @slid_by.leads(kept, stroke))
}

// Records that this drawing's railway, which has to fit, is on the real floor.
pub fn Drawing.keep(edit self, built: Railway) {
  @kept = record_of(built, @read_lines(), @strokes_in_sight())
  @slid_by = Shift {}
  @is_welcome = false

  // A request moves right to its turntable's end, so that no new dead end can be nearer to it.
  served = built.dead_ends.filter(end => end.berth == :turntable)
  @withdraw_turntables(served)
  for end in served { @turntables.push(Spot.near(end.drawn)) }
}

pub fn Drawing.release(edit self) { @kept.clear() }

pub fn Drawing.kept_pieces(self) -> List<Piece> { @kept.flat_map(line => line.all_pieces()) }

// The floor keeps its size.
pub fn Drawing.clear(edit self) {
  self = Drawing {
    room: Room { ..@room, furniture: [] },
    kept: [],
    slid_by: Shift {},
    joins: [],
    moved_by: Shift {},
  }
}
