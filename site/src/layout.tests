import ./pieces { Shape, chain }
import ./toy_box { family_box, holding }

const curve = Shape { kind: :large_curve, side: :right }

// The ends that nothing is joined to.
pub fn open_tips(layout: Layout) -> List<Tip> {
  var tips = List<Tip>()
  for piece in 0..layout.pieces.size {
    for end in End.all {
      tip = Tip { piece, end }
      if layout.pose(tip) is not none and not layout.joints.has(tip) { tips.push(tip) }
    }
  }

  tips
}

fn laid(box: ToyBox, pieces: [Piece]) -> Layout {
  var layout = Layout(box)
  for piece in pieces { _ = layout.lay(piece) }
  layout
}

// A circle whose last piece has been slid along itself by `slide` millimeters.
fn circle(slide: F64 = 0.0) -> List<Piece> {
  var pieces = chain(Pose {}, List.filled(8, curve))
  pieces[7].start = pieces[7].start.ahead(slide)
  pieces
}

test "eight curves close a circle, and seven don't" {
  whole = laid(family_box(), circle())
  expect whole.closes_loop(0, 7) and open_tips(whole).is_empty() and whole.joints.size == 16
  expect not whole.closes_loop(0, 6) and not whole.closes_loop(1, 7)

  short = laid(holding([(:large_curve, 7)]), circle())
  expect short.pieces.size == 7 and short.spare(:large_curve) == 0
  expect not short.closes_loop(0, 6)
  expect open_tips(short) == [entry_of(0), exit_of(6)]
}

test "a gap that worn track can take is too wide for snug track" {
  expect laid(ToyBox { ..family_box(), play: :worn }, circle(slide: 2.5)).closes_loop(0, 7)
  expect not laid(ToyBox { ..family_box(), play: :snug }, circle(slide: 2.5)).closes_loop(0, 7)
}

test "a loop isn't closed if it's broken in the middle" {
  var pieces = circle()
  pieces[3].start = pieces[3].start.ahead(5.0)
  expect not laid(family_box(), pieces).closes_loop(0, 7)
}

test "a stretch links up only if both of its ends are joined" {
  row = laid(family_box(), chain(Pose {}, List.filled(4, Shape { kind: :mini_straight })))
  expect row.links_up(1, 2)
  expect not row.links_up(0, 2) and not row.links_up(1, 3)
}

test "a circle that's joined only to itself doesn't link up" {
  expect not laid(family_box(), circle()).links_up(0, 7)
}

test "the sharpest bend is that of the worst joint" {
  var pieces = chain(Pose {}, List.filled(3, curve))
  pieces[2].start = pieces[2].start.turned(-2.0)
  expect laid(family_box(), pieces).sharpest_bend().is_near(2.0, 0.001)
}
