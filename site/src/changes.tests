import ./geometry { Point, Pose }
import ./pieces { Shape, chain }

test "a piece is kept only if the same kind is in the very same place" {
  (long, medium) = (Shape { kind: :long_straight }, Shape { kind: :medium_straight })
  kept = chain(Pose {}, [long, medium, long, long])
  var laid = chain(Pose {}, [long, Shape { kind: :switch }, long, long, medium])
  laid[3].start.at.y += 0.1
  changes = Changes(kept, laid)
  expect changes.is_kept == [true, false, true, false, false]
  expect changes.to_take_up == [kept[1], kept[3]]
  expect changes.kept_count() == 2 and changes.new_count() == 3
}

test "a piece is still kept if a line now runs through it another way" {
  switch = Piece { shape: Shape { kind: :switch } }
  by_its_curve = Piece { shape: Shape { kind: :switch, way: :stem_to_curve } }
  turned_over = Piece { shape: Shape { kind: :switch, side: :right } }
  expect Changes([switch], [by_its_curve, turned_over]).is_kept == [true, false]

  straight = Piece { shape: Shape { kind: :long_straight } }
  backward = Piece { ..straight, start: Pose { at: Point { x: 216.0 }, heading: 180.0 } }
  expect Changes([straight], [backward]).to_take_up.is_empty()
}
