import ./doodles { oval }
import ./drawing { playroom }
import ./geometry { Point, Pose }
import ./pieces { Shape, chain }
import ./room { Room }
import ./toy_box { ToyBox, family_box, holding }

test "the facts give the sharpest bend beside the one that's allowed" {
  var pieces = chain(Pose {}, List.filled(3, Shape { kind: :long_straight }))
  pieces[2].start = pieces[2].start.turned(1.5)
  var laid = Layout(family_box())
  for piece in pieces { _ = laid.lay(piece) }
  expect facts_of(laid) == "3 pieces, 65 cm of track. Joints bend up to 1.5° of the 3° allowed."
}

test "reversing loops are numbered together, whether or not they start at a switch" {
  stretches = [planner.Role.reversing_loop, :ring, :looped_branch].map(role => {
    Stretch { role, first: 0, size: 0, outcome: :unfinished }
  })

  expect [0, 1, 2].map(i => name_of(stretches, i))
    == ["Reversing loop 1", "Loop", "Reversing loop 2"]
}

fn built_from(stroke: List<Point>, box: ToyBox, room: Room = playroom) -> Railway {
  Railway(planner.plan([stroke], room, box), box, room, [])
}

fn verdict(built: Railway) -> Text { verdict_on(built, built.stretches[0]) }

test "a loop is open by all that has no track, and not just by the distance between its ends" {
  // The oval is 3.66 m round, and the straight is 21.6 cm long.
  expect verdict(built_from(oval(1200.0, 800.0, 700.0, 450.0), holding([(:long_straight, 1)])))
    == "open by 3.4 m"
  expect verdict(built_from(oval(1200.0, 800.0, 200.0, 200.0), holding([(:large_curve, 7)])))
    == "open by 15 cm"
}
