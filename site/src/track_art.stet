// Drawings of the pieces. Their colors are in track.css.
import ./geometry { Point, Pose }
import ./layout { Layout }
import ./outlines { body, grooves, placement, xy }
import ./pieces { Kind, Piece, Rail, Shape }
import ./slabs { bridge_span }

const turntable_radius = Kind.turntable.length / 2.0

// A piece whose entry is at the origin.
pub view Wood(shape: Shape) {
  <g class="wood {shape.kind.name}">
    if shape.kind == :turntable {
      <circle class="edge" cx={turntable_radius} r={turntable_radius}/>
      <circle class="face" cx={turntable_radius} r={turntable_radius}/>
      <circle class="pit" cx={turntable_radius} r={turntable_radius - 16.0}/>
      <Rails rails={[Rail { start: Pose {}, length: 16.0 }]}/>
    } else {
      <Rails rails={Piece { shape }.rails()}/>
    }
    if shape.kind == :bridge { <Span/> }
  </g>
}

view Rails(rails: [Rail]) {
  <path class="edge" d={body(rails)}/>
  <path class="face" d={body(rails)}/>
  <path class="groove" d={grooves(rails)}/>
}

// The part of a turntable that turns, about the origin.
pub view Deck() {
  reach = turntable_radius - 18.0

  <g class="wood">
    <Rails rails={[Rail { start: Pose {}.ahead(-reach), length: 2.0 * reach }]}/>
    <circle class="pivot" r="5"/>
  </g>
}

// The raised middle of a bridge whose entry is at the origin.
view Span() {
  length = bridge_span + 60.0
  start = (Kind.bridge.length - length) / 2.0

  <rect class="shade" x={start} y="-36" width={length} height="72" rx="14"/>
  <Rails rails={[Rail { start: Pose { at: Point { x: start } }, length }]}/>
  for y in [-30, 20] {
    <rect class="girder" x={start} y={y} width={length} height="10" rx="4"/>
    for x in [start - 10.0, start + length - 14.0] key x.to_fixed(0) {
      <rect class="girder" x={x} y={y - 5} width="24" height="20" rx="4"/>
    }
  }
}

// A piece that moves in a new fit is drawn afresh, and so drops into its place again.
fn identity(piece: Piece) -> Text {
  "{piece.shape.kind.name} {piece.shape.side.name} {piece.shape.way.name} {placement(piece.start)}"
}

// Everything but the spans of the bridges, which go over the trains.
pub view Track(laid: Layout, is_kept: [Bool]) {
  for i, piece in laid.pieces key "{i} {identity(piece)}" {
    <g
      class="piece"
      class.kept={is_kept.get(i) == true}
      data-kind={piece.shape.kind.name}
      transform={placement(piece.start)}
    >
      <g class="drop" style.animation-delay="{i * 14}ms"><Wood shape={piece.shape}/></g>
    </g>
  }
  <Pegs laid={laid}/>
}

view Pegs(laid: Layout) {
  for tip, other in laid.joints key "{tip.piece} {tip.end.name}" {
    if tip.piece > other.piece { continue }
    pose = laid.pose(tip) else continue
    <path
      class="peg"
      key={placement(pose)}
      style.animation-delay="{other.piece * 14}ms"
      transform={placement(pose)}
      d="M -2 -3 H 6 A 6 6 0 1 1 6 3 H -2"
    />
  }
}

pub view Spans(laid: Layout, is_kept: [Bool]) {
  for i, piece in laid.pieces key "{i} {identity(piece)}" {
    if piece.shape.kind != :bridge { continue }
    <g class="wood" class.kept={is_kept.get(i) == true} transform={placement(piece.start)}>
      <g class="drop" style.animation-delay="{i * 14}ms"><Span/></g>
    </g>
  }
}

// A small picture of one kind. All are to the same scale, but for the two that wouldn't fit.
pub view Sample(kind: Kind) {
  piece = Piece { shape: Shape { kind } }
  middle = piece.middle().at + Point { y: if kind == :switch { -28.0 } else { 0.0 } }
  width = if kind == :bridge { 420.0 } else if kind == :turntable { 340.0 } else { 240.0 }

  <svg
    class="sample"
    viewBox="{-width / 2.0} {-width / 4.0} {width} {width / 2.0}"
    aria-hidden="true"
  >
    <g transform="rotate({-piece.middle().heading}) translate({xy(middle * -1.0)})">
      <Wood shape={piece.shape}/>
      if kind == :turntable { <g transform={placement(piece.middle())}><Deck/></g> }
    </g>
  </svg>
}
