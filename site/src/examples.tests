import ./family { Family }

test "the usual box builds every example, with its turntable" {
  for example in Example.all {
    made = example.drawing()
    built = Family { made }.built()
    expect built.stretches.size == made.strokes.size
    expect built.stretches.all(stretch => stretch.is_done())
    expect built.layout.used(:turntable) == made.requests.size
  }
}

test "an example is fitted to a floor of any size, and the usual box lays all of its lines" {
  set_time_limit(120s)
  floor = Room { width_cm: each(100, 150, 600), depth_cm: each(100, 130, 600) }
  for example in Example.all {
    made = example.drawing(floor: floor)
    expect (made.room.width_cm, made.room.depth_cm) == (floor.width_cm, floor.depth_cm)
    built = Family { made }.built()
    expect built.stretches.size == made.strokes.size and built.is_complete()
  }
}
