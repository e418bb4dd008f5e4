import ./pieces { chain }
import ./toy_box { family_box, holding }

fn run_of(role: Role, shape: Shape, count: Size, x: F64) -> Run {
  start = Pose { at: Point { x, y: 500.0 } }
  Run { role, pieces: chain(start, List.filled(count, shape)), is_whole: true }
}

fn circle(count: Size) -> Run {
  run_of(:ring, Shape { kind: :large_curve, side: :right }, count, 500.0)
}

// It's 432 mm long.
fn siding(x: F64) -> Run { run_of(:open_line, Shape { kind: :long_straight }, 2, x) }

fn berths(x: F64, box: ToyBox, wishes: [F64]) -> List<Berth> {
  points = wishes.map(at => Point { x: at, y: 500.0 })
  Railway([siding(x)], box, Room {}, points).dead_ends.map(end => end.berth)
}

test "a loop that the search calls whole isn't closed unless its ends meet" {
  expect Railway([circle(8)], family_box(), Room {}, []).stretches[0].outcome == :closed

  open = Railway([circle(6)], family_box(), Room {}, [])
  expect open.stretches[0].outcome == :unfinished
  (from, to) = open.gap(open.stretches[0]) else panic("there should be a gap")
  expect from.distance(to).is_near(285.67, 0.01)
}

test "a plan for a fuller box is cut down to what this one holds" {
  railway = Railway(
    [circle(8), siding(1500.0)],
    holding([(:large_curve, 5), (:long_straight, 2)]),
    Room {},
    [],
  )
  expect railway.stretches == [
    Stretch { role: :ring, first: 0, size: 5, outcome: :unfinished },
    Stretch { role: :open_line, first: 5, size: 2, outcome: :laid },
  ]
}

test "a dead end gets a turntable if it's asked for, there's space, and the box has one" {
  expect berths(1000.0, family_box(), []) == [Berth.free, Berth.free]
  expect berths(1000.0, family_box(), [1400.0]) == [Berth.none_left, Berth.turntable]
  expect berths(1000.0, family_box(), [1000.0, 1400.0]) == [Berth.turntable, Berth.none_left]
  expect berths(1000.0, family_box(), [2000.0]) == [Berth.free, Berth.free]
  expect berths(100.0, family_box(), [100.0]) == [Berth.no_space, Berth.free]
  expect berths(1000.0, holding([(:long_straight, 2)]), [1000.0])
    == [Berth.none_left, Berth.none_left]
}
