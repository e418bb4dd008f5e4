import ./course { Junction }
import ./doodles { curve, oval }
import ./geometry { Point, Pose }
import ./pieces { Kind }
import ./room { Block, Room, large_room, large_room_with }
import ./toy_box { ToyBox, family_box, holding }
import ./trail { Trail }

fn trail_of(path: [Point]) -> Trail { Trail.along(path) else panic("it's too short") }

fn fit_with(box: ToyBox, course: Course, room: Room = large_room) -> Fit {
  fit(course, Ground { room }, Kind.all.map(kind => Int(box.count(kind))), box.play, Effort {})
}

fn kinds(found: Fit) -> List<Kind> { found.pieces.map(piece => piece.shape.kind) }

const across = Course { trail: trail_of(curve([(300.0, 900.0), (1380.0, 900.0)])) }

test "a straight stroke is built from the longest straights" {
  found = fit_with(family_box(), across)
  expect found.is_whole and kinds(found) == List.filled(5, Kind.long_straight)
}

test "when the pieces run out, what there is gets laid" {
  found = fit_with(holding([(:long_straight, 2), (:mini_straight, 1)]), across)
  expect not found.is_whole and found.pieces.size == 3
  expect fit_with(holding([]), across).pieces.is_empty()
}

test "a small circle is built from eight curves" {
  course = Course { trail: trail_of(oval(900.0, 900.0, 202.0, 202.0)), finish: :ring }
  found = fit_with(family_box(), course)
  expect found.is_whole and kinds(found) == List.filled(8, Kind.large_curve)
}

test "track stops at furniture that's right across the stroke" {
  room = large_room_with([Block { left: 800, top: 0, right: 1000, bottom: 1900 }])
  found = fit_with(family_box(), across, room: room)
  expect not found.is_whole and not found.pieces.is_empty()
  expect found.pieces.all(piece => piece.rail().finish().at.x <= 800.0)
}

test "a junction gets a switch, whose spare end points into the branch" {
  branch = trail_of(curve([(850.0, 930.0), (1300.0, 1380.0)]))
  found = fit_with(family_box(), Course { ..across, junctions: [Junction { at: 21, branch }] })
  [fork] = found.forks else panic("there should be one switch")
  expect found.pieces[fork.piece].shape.kind == :switch
  expect fork.spare.heading.is_near(45.0, 6.0) and branch.distance(fork.spare.at) < 40.0
}

test "track goes round furniture that reaches 12 cm over the stroke, but not 22 cm" {
  long = Course { trail: trail_of(curve([(200.0, 900.0), (2600.0, 900.0)])) }
  for (bottom, is_whole) in [(1020, true), (1120, false)] {
    room = large_room_with([Block { left: 1300, top: 0, right: 1500, bottom }])
    expect fit_with(family_box(), long, room: room).is_whole == is_whole
  }
}

test "an open end may stop 16 cm short of the stroke's, but not 23 cm" {
  expect fit_with(holding([(:long_straight, 4), (:mini_straight, 1)]), across).is_whole
  box = holding([(:long_straight, 3), (:medium_straight, 1), (:mini_straight, 1)])
  expect not fit_with(box, across).is_whole
}

test "track isn't whole until it comes within 25 cm of every mark" {
  box = holding([(:long_straight, 5)])

  // With its start fixed, the track can't swing toward a mark.
  fixed = Course { ..across, start: Pose { at: across.trail.first() } }
  for (x, y, is_whole) in [
    (840.0, 1140.0, true),
    (840.0, 1160.0, false),
    (60.0, 900.0, true),
    (40.0, 900.0, false),
    (1620.0, 900.0, true),
  ] {
    found = fit_with(box, Course { ..fixed, marks: across.trail.points + [Point { x, y }] })
    expect found.is_whole == is_whole and found.pieces.size == 5
  }
}
