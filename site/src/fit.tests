import ./course { Junction }
import ./doodles { curve, oval }
import ./geometry { Point }
import ./pieces { Kind }
import ./room { Block, Room }
import ./toy_box { ToyBox, family_box, holding }
import ./trail { Trail }

fn trail_of(path: [Point]) -> Trail { Trail.along(path) else panic("it's too short") }

fn fit_with(box: ToyBox, course: Course, room: Room = Room {}) -> Fit {
  fit(course, Ground { room }, Kind.all.map(kind => Int(box.count(kind))), box.play, Effort {})
}

fn kinds(found: Fit) -> List<Kind> { found.pieces.map(piece => piece.shape.kind) }

const across = Course { trail: trail_of(curve([(300.0, 900.0), (1380.0, 900.0)])) }

test "a straight stroke is built from the longest straights" {
  found = fit_with(family_box(), across)
  expect found.is_whole and kinds(found) == List.filled(5, Kind.long_straight)
}

test "when the pieces run out, what there is gets laid" {
  found = fit_with(holding([(:long_straight, 2), (:mini_straight, 1)]), across)
  expect not found.is_whole and found.pieces.size == 3
  expect fit_with(holding([]), across).pieces.is_empty()
}

test "a small circle is built from eight curves" {
  course = Course { trail: trail_of(oval(900.0, 900.0, 202.0, 202.0)), finish: :ring }
  found = fit_with(family_box(), course)
  expect found.is_whole and kinds(found) == List.filled(8, Kind.large_curve)
}

test "track stops at furniture that's right across the stroke" {
  room = Room { furniture: [Block { left: 800, top: 0, right: 1000, bottom: 1900 }] }
  found = fit_with(family_box(), across, room: room)
  expect not found.is_whole and not found.pieces.is_empty()
  expect found.pieces.all(piece => piece.rail().finish().at.x <= 800.0)
}

test "a junction gets a switch, whose spare end points into the branch" {
  branch = trail_of(curve([(850.0, 930.0), (1300.0, 1380.0)]))
  found = fit_with(family_box(), Course { ..across, junctions: [Junction { at: 21, branch }] })
  [fork] = found.forks else panic("there should be one switch")
  expect found.pieces[fork.piece].shape.kind == :switch
  expect fork.spare.heading.is_near(45.0, 6.0) and branch.distance(fork.spare.at) < 40.0
}
