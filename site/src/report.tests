import random
import ./doodles { oval }
import ./family { family_with_saved }
import ./geometry { Point, Pose }
import ./pieces { Kind, Shape, chain }
import ./room { Block, Room, playroom }
import ./ruler { points_along }
import ./toy_box { family_box, holding }

test "the facts give the sharpest bend beside the one that's allowed" {
  var pieces = chain(Pose {}, List.filled(3, Shape { kind: :long_straight }))
  pieces[2].start = pieces[2].start.turned(1.5)
  var laid = Layout(family_box())
  for piece in pieces { _ = laid.lay(piece) }
  expect facts_of(laid) == "3 pieces, 65 cm of track. Joints bend up to 1.5° of the 3° allowed."
}

test "reversing loops are numbered together, whether or not they start at a switch" {
  stretches = [planner.Role.reversing_loop, :ring, :looped_branch].map(role => {
    Stretch { role, first: 0, size: 0, outcome: :unfinished }
  })

  expect [0, 1, 2].map(i => name_of(stretches, i))
    == ["Reversing loop 1", "Loop", "Reversing loop 2"]
}

fn verdict(built: Railway) -> Text { verdict_on(built, built.stretches[0]) }

test "a loop is open by all that has no track, and not just by the distance between its ends" {
  // The oval is 3.66 m round, and the straight is 21.6 cm long.
  for (stroke, box, said) in [
    (oval(1200.0, 800.0, 700.0, 450.0), holding([(:long_straight, 1)]), "open by 3.4 m"),
    (oval(1200.0, 800.0, 200.0, 200.0), holding([(:large_curve, 7)]), "open by 15 cm"),
  ] {
    expect verdict(family_with_saved([stroke], playroom, box: box).built()) == said
  }
}

// How far it is along an oval from the end of its track round to the start, by the nearest points.
fn bare_length(stroke: [Point], laid: Layout) -> F64 {
  points = points_along(stroke)
  nearest = [
    laid.pieces[0].start,
    laid.pieces[laid.pieces.size / 2].middle(),
    laid.pieces[laid.pieces.size - 1].rail().finish(),
  ].map(pose => points.find(points.min_by(point => point.distance(pose.at)) else pose.at) else 0)
  (low, high) = (min(nearest[0], nearest[2]), max(nearest[0], nearest[2]))
  is_track_between = low <= nearest[1] <= high
  var length = 0.0
  for i in 1..points.size {
    if (low < i <= high) != is_track_between { length += points[i - 1].distance(points[i]) }
  }

  length
}

test "any open loop's figure is the length that has no track, or the gap if that's more" {
  set_time_limit(120s)
  var rng = random.new(5), measured = 0
  for _ in 0..150 {
    stroke = oval(1200.0, 800.0, 300.0 + rng.float() * 700.0, 300.0 + rng.float() * 400.0)
    var box = family_box()
    for kind in Kind.all { box.counts[kind] = rng.below(box.count(kind) / 2 + 1) }
    cupboard = Block { left: 1100, top: 0, right: 1300 + rng.below(400), bottom: 800 }
    room = Room { ..playroom, furniture: [cupboard][..rng.below(2)] }
    built = family_with_saved([stroke], room, box: box).built()
    (from, to) = built.gap(built.stretches[0]) else continue
    [_, _, number, unit] = verdict(built).words().list() else panic("it's open by some length")
    said = (number.to_float() else F64.nan())
      * if unit == "m" { 1000.0 } else if unit == "cm" { 10.0 } else { 1.0 }

    // Meters are given to the nearest 10 cm, and a line is measured in steps of 2.5 cm.
    slack = if unit == "m" { 100.0 } else { 55.0 }
    expect said.is_near(max(bare_length(stroke, built.layout), from.distance(to)), slack)
    measured += 1
  }

  expect measured > 75
}
