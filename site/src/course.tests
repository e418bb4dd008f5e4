import ./doodles { curve }

const across = Course {
  trail: Trail.along(curve([(0.0, 0.0), (1000.0, 0.0)])) else panic("it's too short"),
}

test "track may be 22 cm from its trail, and no more" {
  expect across.follow(Progress {}, [Point { x: 50.0, y: 219.0 }], 50.0)?.index == 2
  expect across.follow(Progress {}, [Point { x: 50.0, y: 221.0 }], 50.0) is none
  expect across.follow(Progress {}, [Point { x: 50.0 }, Point { x: 100.0, y: -221.0 }], 50.0)
    is none
}
