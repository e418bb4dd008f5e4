import random
import ./brief { brief_for }
import ./doodles { curve, eight, oval }
import ./pieces { Kind, length_of }
import ./railway
import ./room { Block, Room, Spot, large_room, large_room_with }
import ./ruler { miss, points_along, stray }
import ./shopping
import ./toy_box { family_box, holding }

fn planned(strokes: [List<Point>], box: ToyBox = family_box()) -> List<Run> {
  plan(brief_for(strokes, large_room), box)
}

fn outcomes(runs: [Run]) -> List<(Role, Bool)> { runs.map(run => (run.role, run.is_whole)) }

fn used(runs: [Run], kind: Kind) -> Int {
  runs.sum(run => run.pieces.count(piece => piece.shape.kind == kind))
}

fn without(kind: Kind) -> ToyBox {
  var box = family_box()
  box.counts[kind] = 0
  box
}

const ring = oval(1400.0, 950.0, 700.0, 450.0)
const spur = curve([(1400.0, 500.0), (1800.0, 250.0), (2300.0, 200.0)])

test "a side stroke gets a switch" {
  runs = planned([ring, spur])
  expect outcomes(runs) == [(Role.ring, true), (Role.branch, true)]
  expect used(runs, :switch) == 1
}

test "with no switch in the box, the loop still closes, and the branch is laid beside it" {
  runs = planned([ring, spur], box: without(:switch))
  expect outcomes(runs) == [(Role.ring, true), (Role.branch, false)]
  expect not runs[1].pieces.is_empty()
}

test "a short cut gets a switch at each end" {
  runs = planned([ring, curve([(1000.0, 580.0), (1400.0, 900.0), (1750.0, 1340.0)])])
  expect outcomes(runs) == [(Role.ring, true), (Role.link, true)]
  expect used(runs, :switch) == 2
}

test "a reversing loop comes back to its own switch" {
  corners = [(200.0, 700.0), (2100.0, 700.0), (2100.0, 1400.0), (1400.0, 1400.0), (900.0, 700.0)]
  runs = planned([curve(corners)])
  expect outcomes(runs) == [(Role.reversing_loop, true)] and used(runs, :switch) == 1
}

test "a figure of eight needs a bridge" {
  strokes = [eight(1400.0, 950.0, 950.0, 400.0)]
  runs = planned(strokes)
  expect outcomes(runs) == [(Role.ring, true)] and used(runs, :bridge) == 1
  expect outcomes(planned(strokes, box: without(:bridge))) == [(Role.ring, false)]
}

test "eight curves are saved for the corners, when there are no more" {
  box = holding([(:large_curve, 8), (:long_straight, 6), (:medium_straight, 8)])
  expect outcomes(planned([ring], box: box)) == [(Role.ring, true)]
}

test "a ring that can't close keeps the most track that fits" {
  runs = planned([ring], box: holding([(:large_curve, 4), (:long_straight, 4)]))
  expect outcomes(runs) == [(Role.ring, false)] and runs[0].pieces.size >= 7
}

test "if the box can't close two loops, one closes and the other gets what's left" {
  box = holding([
    (:long_straight, 2), (:medium_straight, 4), (:short_straight, 2), (:mini_straight, 2),
    (:large_curve, 12), (:switch, 2), (:bridge, 1),
  ])
  strokes = [oval(850.0, 800.0, 750.0, 700.0), oval(2000.0, 800.0, 200.0, 200.0)]
  runs = plan(brief_for(strokes, Room { width_cm: 240, depth_cm: 160 }), box)
  expect runs.count(run => run.is_whole) == 1 and runs.all(run => not run.pieces.is_empty())
}

test "a loop that stays open keeps the switch of a reversing loop, but not its curves" {
  // The cupboard cuts the ring.
  room = large_room_with([Block { left: 0, top: 850, right: 500, bottom: 1050 }])
  strokes = [
    oval(550.0, 950.0, 350.0, 750.0),
    curve([(900.0, 800.0), (2500.0, 800.0), (2500.0, 1500.0), (1800.0, 1500.0), (1400.0, 800.0)]),
  ]
  var box = without(:small_curve)
  box.counts[:large_curve] = 11
  runs = plan(brief_for(strokes, room), box)
  expect outcomes(runs) == [(Role.ring, false), (Role.looped_branch, true)]
  expect runs[0].pieces.size > 1 and used(runs, :large_curve) <= 11
  expect railway.Railway(runs, box, room, []).stretches[1].outcome == :closed
}

fn expect_laid_all_along(stroke: [Point], room: Room, within: F64) {
  runs = plan(brief_for([stroke], room), family_box())
  expect runs.size == 1 and runs[0].is_whole
  expect miss(points_along(stroke), runs[0].pieces) < within
}

test "a stroke along any wall is laid beside it, however near it is" {
  for gap in [0.0, 10.0, 25.0, 40.0] {
    for corners in [
      [(200.0, gap), (2000.0, gap)],
      [(2000.0, 1900.0 - gap), (200.0, 1900.0 - gap)],
      [(gap, 200.0), (gap, 1700.0)],
      [(2800.0 - gap, 1700.0), (2800.0 - gap, 200.0)],
    ] {
      expect_laid_all_along(curve(corners), large_room, 60.0)
    }
  }
}

test "a stroke along the edge of the furniture is laid beside it" {
  room = large_room_with([Block { left: 100, top: 0, right: 2100, bottom: 500 }])
  for y in [501.0, 510.0, 525.0] {
    expect_laid_all_along(curve([(200.0, y), (2000.0, y)]), room, 60.0)
  }
}

test "a stroke that follows a wall and then turns in is laid from its very start" {
  stroke = curve([(200.0, 0.0), (1200.0, 0.0), (2000.0, 0.0), (2000.0, 900.0)])
  expect_laid_all_along(stroke, large_room, 100.0)
  expect_laid_all_along(stroke.reversed(), large_room, 100.0)
}

test "a loop that's drawn right round the walls closes" {
  corners = [(700.0, 0.0), (1400.0, 0.0), (1400.0, 1000.0), (0.0, 1000.0), (0.0, 0.0), (700.0, 0.0)]
  stroke = corners.map(((x, y)) => Point { x, y })
  expect_laid_all_along(stroke, Room { width_cm: 140, depth_cm: 100 }, 200.0)
}

test "an end that's on furniture is left out, but one on bare floor that has no track isn't" {
  stroke = curve([(300.0, 900.0), (2000.0, 900.0)])
  sofa = Block { left: 1400, top: 0, right: 2100, bottom: 1900 }
  laid = plan(brief_for([stroke], large_room_with([sofa])), family_box())
  expect outcomes(laid) == [(Role.open_line, true)]

  // The stroke ends in a crack between two cupboards, which is too narrow for track.
  cupboards = [Block { ..sofa, bottom: 880 }, Block { ..sofa, top: 920 }]
  stopped = plan(brief_for([stroke], large_room_with(cupboards)), family_box())
  expect outcomes(stopped) == [(Role.open_line, false)] and length_of(stopped[0].pieces) > 1000.0
}

test "an end that's off a floor that has been made smaller is left out" {
  stroke = curve([(300.0, 900.0), (2000.0, 900.0)])
  expect outcomes(plan(brief_for([stroke], Room { ..large_room, width_cm: 140 }), family_box()))
    == [(Role.open_line, true)]
}

// In these tests the best partial track is easy to work out without a search.
type Few = Int where 0 <= it <= 4

test "every straight is laid, if the box is too small for a straight stroke" (
  long: Few,
  medium: Few,
  short: Few,
  mini: Few,
) {
  box = holding([
    (:long_straight, long),
    (:medium_straight, medium),
    (:short_straight, short),
    (:mini_straight, mini),
  ])
  [run] = planned([curve([(100.0, 900.0), (2700.0, 900.0)])], box: box) else panic("it's one line")
  expect not run.is_whole and run.pieces.size == box.total()
  expect run.pieces.is_empty() or run.pieces[0].start.at == Point { x: 100.0, y: 900.0 }
}

// Furniture from one wall to the other, which is 10 cm thick.
fn barrier(left: Int) -> Block { Block { left, top: 0, right: left + 100, bottom: 1900 } }

test "a stroke that furniture cuts gets track on its longest part" {
  var rng = random.new(1)
  for _ in 0..40 {
    lefts = List.filled_by(1 + rng.below(3), _ => 400 + rng.below(1900)).sorted()
    (froms, tos) = ([100] + lefts.map(left => left + 100), lefts + [2700])
    longest = List.filled_by(tos.size, i => tos[i] - froms[i]).max() else 0
    stroke = curve([(100.0, 900.0), (2700.0, 900.0)])
    runs = plan(brief_for([stroke], large_room_with(lefts.map(barrier))), family_box())
    expect outcomes(runs) == [(Role.open_line, false)]

    // That allows 7 cm to get clear of one barrier, and a mini straight before the next.
    expect length_of(runs[0].pieces) >= F64(longest) - 135.0
  }
}

test "a loop that furniture cuts gets track on its longest part" {
  // A barrier cuts off a quarter of this circle. The rest is 3.5 m long, between the barrier's
  // sides.
  circle = oval(1400.0, 950.0, 750.0, 750.0)
  for left in [770, 1930] {
    for stroke in [circle, circle.reversed()] {
      runs = plan(brief_for([stroke], large_room_with([barrier(left)])), family_box())
      expect outcomes(runs) == [(Role.ring, false)] and length_of(runs[0].pieces) > 3300.0
    }
  }
}

fn is_cut(stroke: List<Point>, furniture: [Block], box: ToyBox = family_box()) -> Bool {
  plan(brief_for([stroke], large_room_with(furniture)), box)[0].is_cut
}

test "a loop counts as cut only if it's open, and has furniture on it or right beside it" {
  cupboard = Block { left: 1300, top: 0, right: 1500, bottom: 490 }
  expect is_cut(ring, [barrier(1400)])
  expect is_cut(ring, [cupboard, Block { ..cupboard, top: 515, bottom: 1000 }])
  expect not is_cut(ring, [Block { ..cupboard, bottom: 510 }])
  expect not is_cut(ring, [barrier(2400)], box: holding([(:large_curve, 4)]))

  corners = [(200.0, 700.0), (2100.0, 700.0), (2100.0, 1400.0), (1400.0, 1400.0), (900.0, 700.0)]
  expect is_cut(curve(corners), [barrier(1600)])
  expect not is_cut(curve(corners), [barrier(190)], box: holding([(:large_curve, 4)]))
}

test "an unfinished line counts as cut if furniture is on it, unless that only covers a dead end" {
  line = curve([(300.0, 900.0), (2000.0, 900.0)])
  for stroke in [line, line.reversed()] {
    expect is_cut(stroke, [barrier(1400)])
    expect not is_cut(stroke, [Block { left: 1300, top: 0, right: 1500, bottom: 910 }])
    for left in [250, 1950] {
      expect not is_cut(stroke, [barrier(left)], box: holding([(:long_straight, 2)]))
    }
  }

  runs = plan(
    brief_for([ring, spur], large_room_with([Block { ..barrier(1850), bottom: 480 }])),
    family_box(),
  )
  expect runs.map(run => (run.role, run.is_cut)) == [(Role.ring, false), (Role.branch, true)]
}

test "the last centimeters of a line are cut off too, though they're right by a wall" {
  line = curve([(300.0, 900.0), (2800.0, 900.0)])
  shelf = Block { left: 2500, top: 0, right: each(2740, 2760, 2790), bottom: 1900 }
  expect is_cut(line, [shelf]) and is_cut(line.reversed(), [shelf])
}

test "wherever furniture bars a line, it gets the blame if the line isn't laid" {
  set_time_limit(120s)
  (left, width) = (100 + 70 * each(0..28), each(40, 250, 600))
  room = large_room_with([Block { left, top: 0, right: left + width, bottom: 1900 }])
  [run] = plan(brief_for([curve([(300.0, 900.0), (2000.0, 900.0)])], room), family_box())
    else panic("it's one line")
  expect run.is_whole or run.is_blocked() or run.is_cut
}

// Half of these places are on a wall, or within 10 cm of one.
fn any_place(edit rng: random.Rng, far_wall: Int) -> Int {
  gap = if rng.chance(0.3) { 0 } else { rng.below(100) }
  if rng.chance(0.5) { rng.below(far_wall) } else if rng.chance(0.5) { gap } else { far_wall - gap }
}

test "if furniture is all that keeps a line from being laid, it gets the blame, wherever both are" {
  set_time_limit(3m)
  var rng = random.new(each(0..600))
  ends = List.filled_by(2, _ => Spot { x: any_place(edit rng, 2800), y: any_place(edit rng, 1900) })

  // Each block has a corner near the stroke's finish, and may leave a gap or a crack there.
  furniture = List.filled_by(1 + rng.below(2), _ => {
    near = ends[1].point() + Point { x: rng.float() - 0.5, y: rng.float() - 0.5 } * 160.0
    far = near + Point { x: rng.float() - 0.5, y: rng.float() - 0.5 } * 1400.0
    Block.between(large_room.spot(near), large_room.spot(far))
  })

  stroke = (if rng.chance(0.5) { ends } else { ends.reversed() }).map(end => end.point())
  plenty = holding(Kind.all.map(kind => (kind, 40)))
  runs = plan(brief_for([stroke], large_room_with(furniture)), plenty)
  if runs.all(run => run.is_whole or run.is_blocked()) { return }
  expect shopping.remedy_for(runs, brief_for([stroke], large_room_with(furniture)), plenty)
    == :furniture_stops_line
}

test "a stroke that starts in a nook too small for any piece still gets track" {
  nook = [
    Block { left: 0, top: 0, right: 160, bottom: 1900 },
    Block { left: 245, top: 0, right: 300, bottom: 1900 },
  ]
  var box = family_box()
  box.counts[:mini_straight] = 0
  runs = plan(brief_for([curve([(200.0, 900.0), (2000.0, 900.0)])], large_room_with(nook)), box)
  expect length_of(runs[0].pieces) > 1500.0
}

test "a partial track doesn't wander off to use up its pieces" {
  stroke = [
    Point { x: 100.0, y: 300.0 },
    Point { x: 1500.0, y: 300.0 },
    Point { x: 2500.0, y: 1300.0 },
  ]
  [run] = planned([stroke], box: holding([(:mini_straight, 60)])) else panic("it's one line")
  expect not run.is_whole and length_of(run.pieces) > 1400.0
  expect stray(run.pieces, [stroke]) < 150.0
}

test "a branch that's cut off stays on its switch, though more would fit further on" {
  room = large_room_with([Block { left: 0, top: 800, right: 2800, bottom: 860 }])
  strokes = [curve([(300.0, 300.0), (2000.0, 300.0)]), curve([(800.0, 300.0), (2200.0, 1700.0)])]
  [line, branch] = plan(brief_for(strokes, room), family_box()) else panic("there are two lines")
  spares = line.pieces.filter_map(piece => piece.end(:spare))
  expect not branch.is_whole and spares == [branch.pieces[0].start]
}
