import ./layout { Layout }
import ./toy_box { ToyBox, family_box }

const half_circle = List.filled(4, Shape { kind: :large_curve, side: :right })

// An oval whose two sides are different lengths, so that it can't close with straight joints.
fn lopsided(top: [Shape], bottom: [Shape]) -> List<Shape> {
  top + half_circle + bottom + half_circle
}

fn closes(shapes: [Shape], play: Play) -> Bool {
  pieces = ease_to(Pose {}, Pose {}, shapes, play) else return false
  var layout = Layout(ToyBox { ..family_box(), play })
  for piece in pieces { _ = layout.lay(piece) }
  expect layout.closes_loop(0, shapes.size - 1)
  true
}

test "a circle that closes by itself isn't bent at all" {
  pieces = ease_to(Pose {}, Pose {}, half_circle + half_circle, :usual) else panic("it's open")
  expect pieces.map(piece => piece.start.heading) == List.filled_by(8, i => F64(i) * 45.0)
}

// By hand, the levers of these ovals' joints add up to 1,780 mm, which is 30 mm for each degree of
// play. With the gaps, snug track makes up 34 mm, usual track 97 mm and worn track 160 mm.
test "looser joints close wider gaps" {
  short = Shape { kind: :short_straight }
  off_by_36 = lopsided([Shape { kind: :medium_straight }], [short])
  off_by_108 = lopsided([Shape { kind: :long_straight }], [short])
  off_by_432 = lopsided(List.filled(2, Shape { kind: :long_straight }), [])
  expect Play.all.map(play => closes(off_by_36, play)) == [false, true, true]
  expect Play.all.map(play => closes(off_by_108, play)) == [false, false, true]
  expect Play.all.map(play => closes(off_by_432, play)) == [false, false, false]
}

test "a chain can be pulled longer, but can't be squeezed" {
  row = List.filled(3, Shape { kind: :short_straight })
  expect ease_to(Pose {}.ahead(329.0), Pose {}, row, :usual) is not none
  expect ease_to(Pose {}.ahead(331.0), Pose {}, row, :usual) is none
  expect ease_to(Pose {}.ahead(320.0), Pose {}, row, :usual) is none
  expect ease_to(Pose {}, Pose {}, [], :usual) is none
}
