// Requests for turntables, each of which belongs to one dead end.
import random { Rng }
import test_tabs { BrowserTab, css }
import ./doodles { curve }
import ./family { Family, family_with_saved }
import ./geometry { Point }
import ./helpers {
  draw, draw_by, open_bare_floor, pieces_shown, position_of, press, rub_out, set_width, verdicts,
}
import ./room { Spot }
import ./scenes { Scene }
import ./sliding { Shift }

fn turntable_place(tab: BrowserTab) -> Point {
  position_of(tab, css(".piece[data-kind=turntable]"))
}

test "a request lapses when its line is carried on, and Undo brings it back" with test_tabs {
  set_time_limit(120s)
  tab = open_bare_floor()
  for y in [700.0, 900.0] { draw(tab, curve([(300.0, y), (1200.0, y)])) }
  tab.press_in("Turntable at dead end 2", "enter")
  if each(false, true) { press(tab, "Keep this track") }
  draw(tab, curve([(1200.0, 700.0), (2000.0, 300.0)]))
  expect verdicts(tab) == ["Line 1 laid", "Line 2 laid"]
  expect pieces_shown(tab, "turntable") == 0 and tab.count(css(".left-out")) == 0

  press(tab, "Undo")
  expect turntable_place(tab).distance(Point { x: 1200.0, y: 700.0 }) < 50.0
}

test "a request that has lapsed moves with its line, and is back once that's a dead end again"
    with test_tabs {
  set_time_limit(120s)
  tab = open_bare_floor()
  draw_by(tab, [(20, 80), (120, 80)])
  tab.press_in("Turntable at dead end 2", "enter")
  draw_by(tab, [(131, 80), (220, 80)])
  expect verdicts(tab) == ["Line laid"] and pieces_shown(tab, "turntable") == 0

  tab.click("Move")
  draw_by(tab, [(50, 50), (50, 70)])
  rub_out(tab, 1800.0, 1000.0)
  expect verdicts(tab) == ["Line laid"] and pieces_shown(tab, "turntable") == 1
  expect position_of(tab, "Turntable at dead end 2").distance(Point { x: 1290.0, y: 1000.0 }) < 15.0
}

test "a request waits without a word while its stroke is set aside" with test_tabs {
  set_time_limit(120s)
  tab = open_bare_floor()
  draw(tab, curve([(200.0, 800.0), (1300.0, 800.0)]))
  draw(tab, curve([(2300.0, 800.0), (1500.0, 800.0)]))
  tab.press_in("Turntable at dead end 4", "enter")
  set_width(tab, 140)
  expect verdicts(tab) == ["Line laid"] and tab.count(css(".dead-end")) == 2
  expect pieces_shown(tab, "turntable") == 0 and tab.count(css(".left-out")) == 0

  set_width(tab, 240)
  expect turntable_place(tab).distance(Point { x: 1500.0, y: 800.0 }) < 50.0
}

// A straight line across the floor, as its family remembers it. `tip` is the end that's near those
// of the other rows, and `far` is the other.
data Row {
  far: Point,
  tip: Point,
  is_asked: Bool = false,
  is_carried_on: Bool = false,
  is_rubbed: Bool = false,
}

// They're 11 to 20 cm apart, so that none touches another.
fn any_rows(edit rng: Rng) -> List<Row> {
  var y = 300.0
  List.filled_by(2 + rng.below(3), _ => {
    y += F64(110 + rng.below(90))
    tip = Point { x: F64(1100 + rng.below(200)), y }
    Row { far: tip + Point { x: if rng.chance(0.5) { 600.0 } else { -600.0 } }, tip }
  })
}

fn change_a_row(edit rng: Rng, edit family: Family, edit rows: List<Row>) {
  index = rng.below(rows.size)
  row = copy rows[index]
  is_in_reach = family.made.room.width_cm == 240 and not row.is_rubbed
  match rng.below(8) {
    0..=2 if is_in_reach and not row.is_carried_on => {
      end = family.built().dead_ends.first_where(it => it.drawn == row.tip) else return
      family.made.toggle_turntable(end)
      rows[index].is_asked = not row.is_asked
    }
    3 if is_in_reach and not row.is_carried_on => {
      family.made.add_stroke([row.tip, row.tip + (row.tip - row.far) * 0.5])
      rows[index].is_carried_on = true
    }
    4 if is_in_reach => {
      family.made.rub_out((row.far + row.tip) / 2.0)
      rows[index].is_rubbed = true
    }
    5 => family.made.room.width_cm = if rng.chance(0.5) { 240 } else { 105 + rng.below(25) }
    6 => {
      shift = family.made.allowed_shift(Shift { y: rng.below(200) - 100 })
      family.made.slide(shift)
      for edit moved in rows {
        (moved.far, moved.tip) = (moved.far + shift.point(), moved.tip + shift.point())
      }
    }
    7 if family.built().is_complete() => family.keep()
    else => {}
  }
}

test "whatever happens near it, a dead end wants a turntable just when it was asked for there" {
  set_time_limit(3m)
  var rng = random.new(each(0..150))
  var rows = any_rows(edit rng), family = Family {}
  for row in rows { family.made.add_stroke([row.far, row.tip]) }
  for _ in 0..10 {
    change_a_row(edit rng, edit family, edit rows)

    // A row has its dead end back while the stroke that carried it on is set aside.
    in_sight = family.made.paths()
    asked = rows
      .filter(row => row.is_asked and in_sight.has([row.far, row.tip]))
      .filter(row => not in_sight.any(path => path[0] == row.tip))

    built = family.built()
    wanted = built.dead_ends.filter(end => end.is_wanted()).map(end => end.drawn)
    expect wanted.sorted_by(at => at.y) == asked.map(row => row.tip)
    expect built.layout.used(:turntable)
      == built.dead_ends.count(end => end.is_wanted() and end.berth == :turntable)
  }
}

test "a drawing that was saved with a request at the end of the track still has its turntable" {
  (x, has_sofa) = each((1880, false), (2100, false), (950, true))
  var family = Family {}
  if has_sofa {
    family.made.add_furniture(Point { x: 1000.0 }, Point { x: 2400.0, y: 1600.0 })
  }

  family.draw_curve_ignoring_track([(30, 80), (200, 80)])
  family.made.requests = [Spot { x, y: 810 }]
  expect family.built().dead_ends.map(end => end.is_wanted()) == [false, true]
}

test "any dead end can be given a turntable, and no other gets it" {
  set_time_limit(3m)
  Scene { room, strokes, box } = Scene(each(0..60))
  family = family_with_saved(strokes, room, box: box)
  runs = family.runs()
  for end in family.railway_of(runs).dead_ends {
    var asking = copy family
    asking.made.toggle_turntable(end)
    wanted = asking.railway_of(runs).dead_ends.filter(it => it.is_wanted())
    expect not wanted.is_empty() and wanted.all(it => it.drawn == end.drawn)
  }
}
