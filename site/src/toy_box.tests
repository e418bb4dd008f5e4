import ./geometry { Point }

test "a joint takes a gap and a bend up to its play, and no more" {
  end = Pose { heading: 350.0 }
  expect Play.usual.allows(end, Pose { at: Point { x: 1.2, y: -1.5 }, heading: 172.9 })
  expect Play.usual.allows(end, Pose { heading: 167.1 - 720.0 })
  expect not Play.usual.allows(end, Pose { at: Point { x: 1.5, y: -1.5 }, heading: 170.0 })
  expect not Play.usual.allows(end, Pose { heading: 173.1 })
  expect not Play.usual.allows(end, Pose { heading: 166.9 })
  expect not Play.snug.allows(end, Pose { heading: 171.1 })
  expect Play.worn.allows(end, Pose { at: Point { x: 2.9 }, heading: 174.9 })
}

test "the three amounts of play are those that README.md gives" {
  expect Play.all.map(play => (play.bend, play.gap)) == [(1.0, 1.0), (3.0, 2.0), (5.0, 3.0)]
}

test "two ends that face the same way can't be joined" (play: Play) {
  expect not play.allows(Pose {}, Pose {})
}

test "a kind that was never entered counts as none" {
  box = holding([(:switch, 2), (:bridge, 1)])
  expect box.count(:switch) == 2 and box.count(:turntable) == 0 and box.total() == 3
}
