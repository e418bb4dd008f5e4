import ./geometry { Pose }
import ./pieces { Shape, chain }
import ./toy_box { family_box }

test "the facts give the sharpest bend beside the one that's allowed" {
  var pieces = chain(Pose {}, List.filled(3, Shape { kind: :long_straight }))
  pieces[2].start = pieces[2].start.turned(1.5)
  var laid = Layout(family_box())
  for piece in pieces { _ = laid.lay(piece) }
  expect facts_of(laid) == "3 pieces, 65 cm of track. Joints bend up to 1.5° of the 3° allowed."
}

test "reversing loops are numbered together, whether or not they start at a switch" {
  stretches = [planner.Role.reversing_loop, :ring, :looped_branch].map(role => {
    Stretch { role, first: 0, size: 0, outcome: :unfinished }
  })

  expect [0, 1, 2].map(i => name_of(stretches, i))
    == ["Reversing loop 1", "Loop", "Reversing loop 2"]
}
