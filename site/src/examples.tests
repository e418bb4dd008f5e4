import ./planner { plan }
import ./railway { Railway }
import ./toy_box { family_box }

test "the usual box builds every example, with its turntable" {
  for example in Example.all {
    made = example.drawing()
    runs = plan(made.paths(), made.room, family_box())
    built = Railway(runs, family_box(), made.room, made.turntables.map(spot => spot.point()))
    expect built.stretches.size == made.strokes.size
    expect built.stretches.all(stretch => stretch.is_done())
    expect built.layout.used(:turntable) == made.turntables.size
  }
}
