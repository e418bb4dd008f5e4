import ./brief { brief_for }
import ./doodles { curve, eight, oval }
import ./geometry { Point, turn_between }
import ./pieces { Shape, chain }
import ./planner { plan }
import ./railway { Railway }
import ./room { Room, large_room }
import ./toy_box { family_box }

const tick = 0.02

fn layout_of(shapes: [Shape]) -> Layout {
  var laid = Layout(family_box())
  for piece in chain(Pose {}, shapes) { _ = laid.lay(piece) }
  laid
}

// The first engine's pose at each tick. It must never jump, and must have tried all its track by
// the end.
fn journey(laid: Layout, seconds: F64) -> List<Pose> {
  var engines = engines_for(laid)
  var poses: List<Pose> = [engines[0].pose(laid)]
  while F64(poses.size) * tick <= seconds {
    for edit engine in engines { engine.advance(tick, laid) }
    (before, now) = (poses[poses.size - 1], engines[0].pose(laid))
    expect before.at.distance(now.at) <= speed * tick + 2.0
    expect turn_between(before.heading, now.heading).abs() < 8.0
    poses.push(now)
  }

  expect pieces_tested(engines, laid) == laid.pieces.size
  poses
}

test "an engine goes round and round a circle" {
  poses = journey(layout_of(List.filled(8, Shape { kind: :large_curve, side: :right })), 8.0)

  // In five seconds it covers 2,000 mm, which is 567.3° of a circle whose radius is 202 mm.
  expect turn_between(poses[250].heading, 567.3).abs() < 0.1
}

test "at a dead end an engine stops short, and backs up" {
  poses = journey(layout_of(List.filled(2, Shape { kind: :long_straight })), 4.0)
  expect poses.map(pose => pose.at.x.round()).max() == 372.0
  expect poses[60..].map(pose => pose.at.x.round()).min() == 60.0
  expect poses.all(pose => turn_between(pose.heading, 0.0).abs() < 0.01)
}

test "a turntable sends an engine back nose first" {
  poses = journey(layout_of([Shape { kind: :long_straight }, Shape { kind: :turntable }]), 2.5)
  last = poses[poses.size - 1]
  expect poses.map(pose => pose.at.x.round()).max() == 301.0
  expect last.at.x < 250.0 and turn_between(last.heading, 180.0).abs() < 0.01
}

test "an engine copes with a single piece of any shape" (shape: Shape) {
  if shape.kind != :turntable { _ = journey(layout_of([shape]), 5.0) }
}

test "the engines try every siding, short cut and separate line" {
  ring = oval(1400.0, 950.0, 600.0, 400.0)
  facing = curve([(1400.0, 550.0), (1800.0, 300.0), (2200.0, 250.0)])
  trailing = curve([(1400.0, 1350.0), (1800.0, 1600.0), (2200.0, 1650.0)])
  short_cut = curve([(1100.0, 600.0), (1100.0, 1300.0)])
  apart = curve([(200.0, 200.0), (200.0, 900.0)])
  for strokes in [
    [ring, facing, trailing],
    [ring, short_cut, apart],
    [eight(1400.0, 950.0, 950.0, 400.0), apart, []],
  ] {
    requested = [some(Point { x: 2200.0, y: 1650.0 })]
    _ = journey(
      Railway(
        plan(brief_for(strokes, large_room), family_box()),
        family_box(),
        large_room,
        requested,
      ).layout,
      50.0,
    )
  }
}
