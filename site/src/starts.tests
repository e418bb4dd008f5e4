import ./room { Block, large_room_with }

const across = Trail.along([Point { x: 100.0, y: 900.0 }, Point { x: 2100.0, y: 900.0 }])
  else panic("it's short")

fn restart(laid: F64, furniture: [Block]) -> F64? {
  beyond(across, laid, Ground { room: large_room_with(furniture) })?.first().x.round()
}

test "a second try starts past the snag, on the longest open stretch, if that could do better" {
  expect restart(0.0, []) == 200.0 and restart(500.0, []) == 700.0
  expect restart(500.0, [Block { left: 1000, top: 0, right: 1100, bottom: 1900 }]) == 1150.0
  expect restart(1000.0, []) is none and restart(2500.0, []) is none
}
