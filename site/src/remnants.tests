import ./doodles { curve, oval }
import ./family { Family, family_keeping }
import ./geometry { Point }
import ./helpers { the_oval }
import ./room { Spot }
import ./sliding { Shift }
import ./toy_box { family_box }

fn roomy_box() -> ToyBox {
  var box = family_box()
  box.counts[:large_curve] = 40
  box
}

fn reasons_in(made: Drawing, box: ToyBox = roomy_box()) -> List<Reason?> {
  giving_way(remnants_of(made), made.room, box)
}

fn box_with(kind: Kind, count: Int) -> ToyBox {
  var box = roomy_box()
  box.counts[kind] = count
  box
}

const spur = curve([(1000.0, 350.0), (1500.0, 150.0), (2200.0, 150.0)])
const ring = oval(2100.0, 800.0, 200.0, 200.0)

// Its lines are the oval, the ring and the spur, in that order.
fn branching() -> Drawing {
  family_keeping([the_oval(), ring, spur], box: roomy_box()).made
}

test "furniture or a wall on a line makes it give way, with its branches but not its host" {
  expect reasons_in(branching()) == [none, none, none]

  var made = branching()
  made.add_furniture(Point { x: 900.0, y: 1100.0 }, Point { x: 1100.0, y: 1400.0 })
  expect reasons_in(made) == [:furniture, none, :host_gave_way]

  made = branching()
  made.add_furniture(Point { x: 1900.0, y: 0.0 }, Point { x: 2000.0, y: 300.0 })
  expect reasons_in(made) == [none, none, :furniture]

  made = branching()
  made.room.width_cm = 228
  expect reasons_in(made) == [none, :wall, none]
  made.room.width_cm = 180
  expect reasons_in(made) == [none, :wall, :wall]
  expect remnants_of(made).map(remnant => remnant.home) == [0, none, 1]
}

test "a line gives way if the play is too tight for it, but not if it's looser" {
  var made = branching()
  for edit line in made.kept { line.needs = :snug }
  made.kept[1].needs = :usual
  expect reasons_in(made, box: ToyBox { ..roomy_box(), play: :snug }) == [none, :play, none]
  expect reasons_in(made, box: ToyBox { ..roomy_box(), play: :worn }) == [none, none, none]
}

test "for the box, the line that was drawn last goes first, if it uses the scarce kind" {
  // The first two take large curves. A ring is always read before an open line.
  half = oval(600.0, 800.0, 200.0, 200.0, degrees: 180)
  straight = curve([(300.0, 1400.0), (1380.0, 1400.0)])
  short: Reason? = :short_of(:large_curve)
  made = family_keeping([half, ring, straight], box: roomy_box()).made
  all = count_of(:large_curve, made.kept_pieces())
  expect reasons_in(made, box: box_with(:large_curve, all)) == [none, none, none]
  expect reasons_in(made, box: box_with(:large_curve, all - 1)) == [short, none, none]
  expect reasons_in(made, box: box_with(:large_curve, 0)) == [short, short, none]
  expect reasons_in(
    family_keeping([ring, half], box: roomy_box()).made,
    box: box_with(:large_curve, all - 1),
  ) == [none, short]
}

test "a rubbed stroke takes the line that it was part of, and those that branch from it" {
  var made = branching()
  made.rub_out(Point { x: 1000.0, y: 1250.0 })
  expect reasons_in(made) == [:rubbed_out, none, :host_rubbed_out]

  made = branching()
  made.rub_out(Point { x: 2000.0, y: 150.0 })
  expect reasons_in(made) == [none, none, :rubbed_out]

  made = family_keeping([the_oval()[..45], the_oval()[44..], spur], box: roomy_box()).made
  made.rub_out(Point { x: 1000.0, y: 1250.0 })
  expect reasons_in(made) == [:partly_rubbed_out, :host_gave_way]
}

test "a moved line gives way until it's back in its place, and isn't taken for a rubbed one" {
  var made = branching()
  made.slide(Shift { x: -200, y: 50 })
  expect reasons_in(made) == [:moved, :moved, :moved] and made.kept == branching().kept

  // The oval's kept stroke would now be beyond the left wall.
  made.rub_out(Point { x: 800.0, y: 1300.0 })
  made.slide(Shift { x: -700 })
  expect reasons_in(made) == [:rubbed_out, :moved, :moved]
  made.slide(Shift { x: 900, y: -50 })
  expect reasons_in(made) == [:rubbed_out, none, :host_rubbed_out]
}

test "a stroke's twin isn't taken for it, unless a move puts that right in its place" {
  twins =
    family_keeping([500.0, 750.0].map(y => curve([(300.0, y), (732.0, y)])), box: roomy_box()).made
  var made = copy twins
  made.rub_out(Point { x: 500.0, y: 500.0 })
  expect reasons_in(made) == [:rubbed_out, none]

  made = copy twins
  made.slide(Shift { y: 250 })
  expect reasons_in(made) == [:moved, none]

  // Keeping starts the count again.
  made.keep(Family { made }.built())
  made.rub_out(Point { x: 500.0, y: 750.0 })
  expect reasons_in(made) == [:rubbed_out, none]
}

fn turntables_left(made: Drawing) -> Int { remnants_of(made)[0].line.turntables().size }

test "a turntable is part of its line, until it's withdrawn or its own end is carried on" {
  var family = Family { made: Drawing { requests: [Spot { x: 1300, y: 800 }] } }
  family.made.add_stroke(curve([(600.0, 800.0), (1200.0, 800.0)]))
  family.keep()
  first = family.made
  expect turntables_left(first) == 1
  expect reasons_in(first, box: box_with(:turntable, 0)) == [:short_of(:turntable)]

  var made = copy first
  made.requests.clear()
  expect turntables_left(made) == 0 and reasons_in(made, box: box_with(:turntable, 0)) == [none]

  made = copy first
  made.add_stroke(curve([(600.0, 800.0), (200.0, 800.0)]))
  expect turntables_left(made) == 1
  made.add_stroke(curve([(1200.0, 800.0), (1350.0, 800.0)]))
  expect turntables_left(made) == 0
}
