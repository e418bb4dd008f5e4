// Drawings of the engines, and of the turntables' decks, which turn with them.
import ./depot
import ./outlines { placement }
import ./track_art { Deck }

const liveries = 4

// An engine on a bridge is drawn over the spans, and any other is drawn under them.
pub view Engines(on_bridges: Bool) {
  for i, engine in depot.engines key i {
    if (depot.track.pieces[engine.leg.piece].shape.kind == :bridge) != on_bridges { continue }
    <g class="engine livery-{i % liveries}" transform={placement(engine.pose(depot.track))}>
      <Locomotive is_steaming={depot.is_running}/>
    </g>
  }
}

pub view Decks() {
  for i, piece in depot.track.pieces key i {
    if piece.shape.kind != :turntable { continue }
    spin = depot.engines.first_where(engine => engine.leg.piece == i)?.spin_left() else 0.0
    <g transform={placement(piece.middle().turned(-spin))}><Deck/></g>
  }
}

// It's seen from above, with its nose to the right.
pub view Locomotive(is_steaming: Bool) {
  <rect class="shadow" x="-64" y="-31" width="130" height="62" rx="16"/>
  for x in [-48, -12, 22] {
    <rect class="iron" x={x} y="-29" width="27" height="58" rx="5"/>
  }
  <path class="brass" d="M 52 -21 L 72 -9 V 9 L 52 21 Z"/>
  <rect class="iron" x="-60" y="-23" width="116" height="46" rx="7"/>
  <rect class="paint" x="-22" y="-18" width="78" height="36" rx="13"/>
  <path class="bands" d="M -4 -18 V 18 M 22 -18 V 18"/>
  <rect class="roof" x="-62" y="-26" width="45" height="52" rx="8"/>
  <rect class="shine" x="-54" y="-15" width="29" height="30" rx="5"/>
  <circle class="brass" cx="9" r="7"/>
  <circle class="brass" cx="40" r="12"/>
  <circle class="iron" cx="40" r="8"/>
  if is_steaming {
    for i in 0..4 {
      <circle class="puff" cx="40" r="11" style.animation-delay="{i * -250}ms"/>
    }
  }
}
