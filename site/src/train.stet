// The engines that test a layout. Each separate network gets one, which tries all of its track.
import ./geometry { Pose }
import ./layout { Layout, Tip }
import ./pieces { End }
import ./routes { Lane, Leg, network_of, route_to }

// These are in millimeters and seconds.
pub const speed = 400.0
const half_length = 60.0
const stop_time = 0.5
const spin_time = 1.6

type Motion = rolling | stopped(seconds_left: F64) | spinning(seconds_left: F64)

pub type Engine {
  pub readonly leg: Leg,
  along: F64,
  motion: Motion = :rolling,
  // The legs that are to come.
  route: List<Leg> = [],
  network: Set<Lane>,
  // These are the lanes that it hasn't been on in this round, and those that it has never left.
  wanted: Set<Lane>,
  untested: Set<Lane>,
}

pub fn engines_for(laid: Layout) -> List<Engine> {
  var engines = List<Engine>()
  for piece in 0..laid.pieces.size {
    leg = Leg { piece, from: :entry, to: :exit }
    if engines.any(engine => engine.network.has(leg.lane())) { continue }
    network = network_of(laid, piece)
    engines.push(Engine {
      leg,
      along: margin(leg, :entry, laid),
      network,
      wanted: network,
      untested: network,
    })
  }

  engines
}

// How far short of this end of a leg an engine's middle has to stay.
fn margin(leg: Leg, end: End, laid: Layout) -> F64 {
  if laid.joints.has(Tip { piece: leg.piece, end }) { return 0.0 }

  // It has to go right to the end of a switch, to come back by the other rail.
  if laid.pieces[leg.piece].shape.kind == :switch { return 0.0 }
  half = leg.rail(laid).length / 2.0
  if leg.is_on_turntable(laid) { half } else { min(half_length, half) }
}

pub fn Engine.advance(edit self, seconds: F64, laid: Layout) {
  match @motion {
    :stopped(left) => @motion = if left > seconds { :stopped(left - seconds) } else { :rolling }
    :spinning(left) => @motion = if left > seconds { :spinning(left - seconds) } else { :rolling }
    :rolling => @roll(speed * seconds, laid)
  }
}

fn Engine.roll(edit self, distance: F64, laid: Layout) {
  @along += distance
  while @motion == :rolling {
    beyond = @along - (@leg.rail(laid).length - margin(@leg, @leg.to, laid))
    if beyond < 0.0 { return }
    finished = @leg
    @leg = @next_leg(laid)
    if @leg.piece != finished.piece {
      @along = beyond
    } else {
      @along = margin(@leg, @leg.from, laid)
      @motion = if finished.ends_in_spin(laid) { :spinning(spin_time) } else { :stopped(stop_time) }
    }
  }
}

fn Engine.next_leg(edit self, laid: Layout) -> Leg {
  _ = @wanted.swap_remove(@leg.lane())
  _ = @untested.swap_remove(@leg.lane())
  if @wanted.is_empty() {
    @wanted = @network
    if @wanted.size > 1 { _ = @wanted.swap_remove(@leg.lane()) }
  }

  if @route.is_empty() { @route = route_to(@wanted, @leg, laid) }
  @route.remove(0)
}

// How many degrees the turntable under it still has to turn.
pub fn Engine.spin_left(self) -> F64 {
  if @motion is :spinning(left) { 180.0 * left / spin_time } else { 0.0 }
}

// Where its middle is, and which way its nose points.
pub fn Engine.pose(self, laid: Layout) -> Pose {
  travel = @leg.rail(laid).pose_at(@along).turned(-@spin_left())
  if @leg.is_backing { travel.reversed() } else { travel }
}

// How many pieces the engines have run over, counting a switch once they've been both ways through.
pub fn pieces_tested(engines: [Engine], laid: Layout) -> Int {
  var untested = Set<Size>()
  for engine in engines {
    for lane in engine.untested { untested.add(lane.piece) }
  }

  laid.pieces.size - untested.size
}
