// The ways that an engine can go over a layout, and the best way to track that it hasn't yet tried.
import ./layout { Layout, Tip }
import ./pieces { End, Piece, Rail }

// One pass over a piece, from one of its ends to another.
pub data Leg { piece: Size, from: End, to: End, is_backing: Bool = false }

// One pair of grooves. A switch has two, and every other piece has one.
pub data Lane { piece: Size, is_spare: Bool }

pub fn Leg.lane(self) -> Lane {
  Lane { piece: @piece, is_spare: @from == :spare or @to == :spare }
}

// The rail under this leg, in the direction of travel.
pub fn Leg.rail(self, laid: Layout) -> Rail {
  piece = laid.pieces[@piece]
  if @lane().is_spare and piece.spare_rail() is some(rail) {
    return if @from == :spare { rail.reversed() } else { rail }
  }

  if @from == :entry { piece.rail() } else { piece.rail().reversed() }
}

pub fn Leg.is_on_turntable(self, laid: Layout) -> Bool {
  laid.pieces[@piece].shape.kind == :turntable
}

// Whether this leg ends at a turntable's middle, where the engine is turned round.
pub fn Leg.ends_in_spin(self, laid: Layout) -> Bool { @is_on_turntable(laid) and @to == :exit }

// The ways back over the same piece.
fn Leg.returns(self, laid: Layout) -> List<Leg> {
  is_backing = @is_backing == @ends_in_spin(laid)
  ways_out(laid.pieces[@piece], @to).map(to => Leg { piece: @piece, from: @to, to, is_backing })
}

// A switch gives a choice only to an engine that comes in by its stem.
fn ways_out(piece: Piece, from: End) -> List<End> {
  far = if from == :entry { End.exit } else { End.entry }
  if piece.shape.kind != :switch { return [far] }
  stem = if piece.shape.way.starts_at_stem() { End.entry } else { End.exit }
  if from == stem { [far, :spare] } else { [stem] }
}

// The legs that can follow this one without a stop.
pub fn Leg.onward(self, laid: Layout) -> List<Leg> {
  // An engine gets from one piece to another only by a joint.
  claim every next in result {
    laid.joints.get(Tip { piece: @piece, end: @to }) == Tip { piece: next.piece, end: next.from }
  }

  tip = laid.joints.get(Tip { piece: @piece, end: @to }) else return []
  ways_out(laid.pieces[tip.piece], tip.end)
    .map(to => Leg { piece: tip.piece, from: tip.end, to, is_backing: @is_backing })
}

// Every lane that's connected to this piece.
pub fn network_of(laid: Layout, start: Size) -> Set<Lane> {
  var lanes = Set<Lane>()
  var waiting: List<Size> = [start]
  while waiting.pop() is some(piece) {
    if lanes.has(Lane { piece, is_spare: false }) { continue }
    lanes.add(Lane { piece, is_spare: false })
    if laid.pieces[piece].shape.kind == :switch { lanes.add(Lane { piece, is_spare: true }) }
    for end in End.all {
      if laid.joints.get(Tip { piece, end }) is some(next) { waiting.push(next.piece) }
    }
  }

  lanes
}

data Route { cost: Int, legs: List<Leg> }

// The legs that lead on from `start` to the handiest lane in `wanted`, which must be on its
// network.
pub fn route_to(wanted: Set<Lane>, start: Leg, laid: Layout) -> List<Leg> {
  var routes: List<Route> = [Route { cost: 0, legs: [] }]
  var reached = Set<Leg>()
  loop {
    routes.sort_by(route => -route.cost)
    route = routes.pop() else panic("every lane of a network can be reached")
    here = route.legs.last() else start
    if not route.legs.is_empty() and wanted.has(here.lane()) { return route.legs }
    if reached.has(here) { continue }
    reached.add(here)

    for (leg, cost) in choices(here, laid) {
      // New track is best met nose first.
      reluctance = if leg.is_backing and wanted.has(leg.lane()) { 30 } else { 0 }
      routes.push(Route { cost: route.cost + cost + reluctance, legs: route.legs + [leg] })
    }
  }
}

// What can follow a leg, and at what cost. A driver would rather go a long way round than back up.
fn choices(leg: Leg, laid: Layout) -> List<(Leg, Int)> {
  onward = leg.onward(laid)
  stop = if onward.is_empty() { 1 } else if leg.is_backing { 10 } else { 1000 }
  onward.map(next => (next, if next.is_backing { 6 } else { 1 }))
    + leg.returns(laid).map(next => (next, stop))
}
