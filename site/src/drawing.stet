// All that a person has drawn. The same drawing always gives the same track, so the only pieces
// here are those that are on the real floor.
import json { Json }
import ./berths { DeadEnd }
import ./geometry { Point }
import ./joins { Join, among, joins_for }
import ./kept { KeptLine, record_of }
import ./lines { Line }
import ./pieces { Piece }
import ./railway { Railway }
import ./reading { read }
import ./requests
import ./retracing { new_parts }
import ./room { Block, Room, Spot, playroom }
import ./rubber { rubbed_at }
import ./scribble { Scribble }
import ./sliding { Shift }
import ./strokes { is_in_sight, path_of }
import ./turning_round { is_better_reversed }

// This is in millimeters.
const tap_size = 40.0

pub data Drawing {
  room: Room = playroom,
  strokes: List<List<Spot>> = [],
  // The dead ends at which a turntable has been asked for.
  requests: List<Spot> = [],
  // The example that greets a newcomer makes way for the first thing that they draw.
  is_welcome: Bool = false,
  kept: List<KeptLine> = [],
  // How far the strokes have slid since the track was last kept. The record doesn't go with them.
  slid_since_kept: Shift = Shift {},
  joins: List<Join> = [],
  // How far they've slid since the floor was cleared. They're read as they lay before that.
  slid_in_all: Shift = Shift {},
}

// Three fields are saved under the names that they first had.
pub Drawing is Json {
  requests as "turntables"
  slid_since_kept as "slid_by"
  slid_in_all as "moved_by"
}

// Whether a gesture stayed where it began.
pub fn is_tap(path: [Point]) -> Bool { path.all(point => point.distance(path[0]) < tap_size) }

// The strokes to show and to build. One that's beyond a floor that has been made smaller is saved,
// for when there's room again.
pub fn Drawing.paths(self) -> List<List<Point>> {
  @strokes_in_sight().map(stroke => path_of(stroke))
}

pub fn Drawing.strokes_in_sight(self) -> List<List<Spot>> {
  @strokes.filter(stroke => is_in_sight(stroke, @room))
}

// The indexes of those strokes.
fn Drawing.indexes_in_sight(self) -> List<Size> {
  List.filled_by(@strokes.size, i => Size(i)).filter(i => is_in_sight(@strokes[i], @room))
}

pub fn Drawing.scribble(self) -> Scribble {
  in_sight = @indexes_in_sight()
  Scribble {
    strokes: in_sight.map(i => path_of(@strokes[i])),
    joins: among(in_sight, @joins),
    kept_strokes: List
      .filled_by(in_sight.size, i => Size(i))
      .filter(i => @kept.any(line => line.strokes.has(@strokes[in_sight[i]]))),
    slid_in_all: @slid_in_all,
  }
}

pub fn Drawing.read_lines(self) -> List<Line> { read(@scribble()) }

pub fn Drawing.is_blank(self) -> Bool {
  @strokes.is_empty() and @room.furniture.is_empty() and @kept.is_empty()
}

// What only goes over the drawing is left out, and each new part becomes a stroke of its own.
// `shown` is the track that was on the floor plan as it was drawn.
pub fn Drawing.add_stroke(edit self, path: [Point], shown: Railway? = none) {
  on_floor = path.map(point => @room.spot(point).point())
  if is_tap(on_floor) { return }
  if @is_welcome { @clear() }
  for part in new_parts(on_floor, @paths(), @read_lines()) {
    stroke = part.map(Spot.near)
    @push_stroke(if @should_reverse(stroke, shown) { stroke.reversed() } else { stroke }, shown)
  }
}

fn Drawing.push_stroke(edit self, stroke: [Spot], shown: Railway?) {
  in_sight = @indexes_in_sight()
  for join in joins_for(path_of(stroke), @paths(), @read_lines(), shown) {
    @joins.push(Join { ..join, stroke: @strokes.size, host: in_sight[join.host] })
  }

  @strokes.push(stroke)
}

// Tries a new stroke both ways round.
fn Drawing.should_reverse(self, stroke: [Spot], shown: Railway?) -> Bool {
  if @kept.is_empty() { return false }
  var forward = copy self, backward = copy self
  forward.push_stroke(stroke, shown)
  backward.push_stroke(stroke.reversed(), shown)
  lead = forward.joins[@joins.size..].first_where(join => join.end == :entry)?.lead else Shift {}
  start = stroke[0].point() + lead.point()
  is_better_reversed(start, @read_lines(), forward.read_lines().size, backward.read_lines().size)
}

// Adds furniture between two opposite corners, unless it would be a mere sliver.
pub fn Drawing.add_furniture(edit self, from: Point, to: Point) {
  block = Block.between(@room.spot(from), @room.spot(to))
  if min(block.width(), block.depth()) < tap_size { return }
  if @is_welcome { @clear() }
  @room.furniture.push(block)
}

pub fn Drawing.rub_out(edit self, at: Point) {
  rubbed = rubbed_at(at, @strokes, @room) else return
  match rubbed {
    :stroke(index) => @remove_stroke(index)
    :furniture(index) => _ = @room.furniture.remove(index)
  }
}

fn Drawing.remove_stroke(edit self, index: Size) {
  @requests = requests.after_rubbing(index, @requests, @strokes, @read_lines(), @room)
  @joins = among(List.filled_by(@strokes.size, i => Size(i)).filter(i => i != index), @joins)
  _ = @strokes.remove(index)
}

pub fn Drawing.requested_tips(self) -> List<Point?> { requests.tips_of(@requests, @strokes, @room) }

// Asks for a turntable, or withdraws the request.
pub fn Drawing.toggle_turntable(edit self, end: DeadEnd) {
  if end.is_wanted() { return @withdraw_turntables([end]) }
  @requests = requests.with_request(@requests, end)
}

pub fn Drawing.withdraw_turntables(edit self, ends: [DeadEnd]) {
  @requests = requests.withdrawn(@requests, ends)
}

// How far `slide` would take the drawing. Strokes that are set aside count too.
pub fn Drawing.allowed_shift(self, wanted: Shift) -> Shift {
  wanted.allowed(@strokes.flat_map(stroke => stroke), @room)
}

// Moves the strokes and the requests for turntables, as far as the walls let them go.
pub fn Drawing.slide(edit self, wanted: Shift) {
  spec gone = old @allowed_shift(wanted)

  // Every point goes the same way, so no stroke changes its shape, its size or its place among the
  // others.
  claim @strokes.size == old @strokes.size
  claim every i, stroke in old @strokes {
    @strokes[i].size == stroke.size
      and (every j, spot in stroke {
        @strokes[i][j].x == spot.x + gone.x and @strokes[i][j].y == spot.y + gone.y
      })
  }

  // Nothing leaves the floor, or goes further out.
  claim every stroke in old @strokes {
    every spot in stroke { gone.suits(spot, @room) }
  }

  // The floor, the furniture and the record of the real track stay as they are.
  claim identical(@room, old @room) and identical(@kept, old @kept)
  claim if gone == Shift {} { identical(self, old self) } else { not @is_welcome }

  shift = @allowed_shift(wanted)
  if shift == Shift {} { return }
  @strokes = @strokes.map(stroke => shift.applied_to(stroke))
  @requests = requests.slid(@requests, shift)
  @slid_since_kept = @slid_since_kept.then(shift)
  @slid_in_all = @slid_in_all.then(shift)
  @is_welcome = false
}

// Whether a stroke that was kept is still drawn, but somewhere else.
pub fn Drawing.has_moved(self, kept: [Spot]) -> Bool {
  @slid_since_kept != Shift {} and @strokes.any(stroke => @slid_since_kept.leads(kept, stroke))
}

// Records that this drawing's railway, which has to fit, is on the real floor.
pub fn Drawing.keep(edit self, built: Railway) {
  @kept = record_of(built, @read_lines(), @strokes_in_sight())
  @requests = requests.renewed(@requests, built.dead_ends)
  @slid_since_kept = Shift {}
  @is_welcome = false
}

pub fn Drawing.release(edit self) { @kept.clear() }

pub fn Drawing.kept_pieces(self) -> List<Piece> { @kept.flat_map(line => line.all_pieces()) }

// The floor keeps its size.
pub fn Drawing.clear(edit self) { self = Drawing { room: Room { ..@room, furniture: [] } } }
