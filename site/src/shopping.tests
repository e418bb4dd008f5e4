import ./brief { brief_for }
import ./doodles { curve, eight, oval }
import ./family { family_keeping }
import ./geometry { Point }
import ./room { Block, Room, large_room, large_room_with }
import ./scenes { Scene }
import ./toy_box { family_box, holding }

fn advice(strokes: [List<Point>], box: ToyBox, room: Room = large_room) -> Text? {
  shopping_list(brief_for(strokes, room), box).map(extras => in_words(extras))
}

test "the list has just what's missing" {
  var box = family_box()
  box.counts[:bridge] = 0
  expect advice([eight(1400.0, 950.0, 950.0, 400.0)], box) == "1 bridge"
  expect advice([oval(900.0, 900.0, 202.0, 202.0)], holding([(:large_curve, 5)]))
    == "3 large curves"
}

test "there's no list if it's furniture that's in the way" {
  room = large_room_with([Block { left: 800, top: 0, right: 1000, bottom: 1900 }])
  expect advice([curve([(300.0, 900.0), (1500.0, 900.0)])], family_box(), room: room) is none
}

test "adding the extras to the box finishes every line" {
  set_time_limit(120s)
  var lists = 0
  for seed in 0..12 {
    Scene { room, strokes, .. } = Scene(seed)
    var box = holding([(:large_curve, 4), (:long_straight, 2), (:switch, 1)])
    extras = shopping_list(brief_for(strokes, room), box) else continue
    add_extras(edit box, extras)
    built = Railway(plan(brief_for(strokes, room), box), box, room, [])
    expect built.stretches.all(stretch => stretch.outcome is :closed | :linked | :laid)
    lists += 1
  }

  expect lists >= 4
}

test "there's a list even if the search loses its way with just the pieces that it used" {
  set_time_limit(120s)
  Scene { room, strokes, box } = Scene(158)
  expect not builds(brief_for(strokes, room), box) and advice(strokes, box, room: room) is not none
}

test "the extras bring back a kept line that the box is short for" {
  var family = family_keeping([oval(600.0, 800.0, 202.0, 202.0)], box: holding([(:large_curve, 8)]))
  family.box =
    holding([(:large_curve, 5), (:small_curve, 8), (:medium_straight, 4), (:short_straight, 4)])
  family.made.add_stroke(curve([(1200.0, 800.0), (2280.0, 800.0)]))
  extras = shopping_list(Brief(family.made), family.box)
  add_extras(edit family.box, extras else panic("more pieces would help"))
  family.expect_outcome(["Loop closed", "Line laid"])
}

test "several extras read as a sentence" {
  extras = [
    Extra { kind: :large_curve, count: 2 },
    Extra { kind: :switch, count: 2 },
    Extra { kind: :bridge, count: 1 },
  ]
  expect in_words(extras) == "2 large curves, 2 switches and 1 bridge"
}
