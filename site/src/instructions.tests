import random
import ./examples { Example }
import ./family { Family, family_keeping }
import ./helpers { expect_to_fix, spots_in }
import ./pieces { Shape, Side, Way, chain }
import ./placements { all_placements }
import ./planner { Run }
import ./room { Block, Room, large_room }
import ./toy_box { family_box, holding }

fn lines_of(chapter: Chapter) -> List<Text> {
  [chapter.title, chapter.opening]
    + chapter.steps.map(step => "{step.numbers()}: {step.text}")
    + [chapter.closing]
}

test "an oval with a siding and a turntable is described piece by piece" {
  half = List.filled(4, Shape { kind: :large_curve, side: :right })
  shapes = [Shape { kind: :switch, side: :left }] + half + [Shape { kind: :medium_straight }] + half
  ring = chain(Pose { at: Point { x: 1200.0, y: 700.0 } }, shapes)
  spare = ring[0].end(:spare) else panic("it's a switch")
  siding = chain(spare, [Shape { kind: :small_curve, side: :right }, Shape { kind: :small_curve }])
  runs = [
    Run { role: :ring, pieces: ring, is_whole: true },
    Run { role: :branch, pieces: siding, is_whole: true },
  ]

  chapters = chapters_for(Railway(runs, family_box(), large_room, [Point { x: 1500.0, y: 570.0 }]))
  expect chapters.flat_map(lines_of).filter(line => line != "") == [
    "Loop",
    "Start 120 cm from the left wall and 70 cm from the top one, heading straight for the spot 279 cm from the left wall and 70 cm from the top one.",
    "1: 1 switch, single end first, going straight, with its free arm on the left",
    "2–5: 4 large curves, bending right",
    "6: 1 medium straight",
    "7–10: 4 large curves, bending right",
    "Ease the joints until piece 10 meets piece 1.",
    "Branch",
    "Start at the free end of piece 1.",
    "11: 1 small curve, bending right",
    "12: 1 small curve, bending left",
    "Turntables",
    "13: 1 turntable, on the end of piece 12",
  ]
}

test "the guide says where a reversing loop meets itself, and where a line stops short" {
  made = Example.there_and_back.drawing()
  runs = Family { made }.runs()
  switch = runs[0].pieces.find_where(piece => piece.shape.kind == :switch) else panic("it has one")
  expect switch > 0
  expect chapters_for(Railway(runs, family_box(), made.room, []))[0].closing
    == "Ease the joints until piece {runs[0].pieces.size} meets piece {switch + 1}."

  cut = Railway(runs, holding([(runs[0].pieces[0].shape.kind, 1)]), made.room, [])
  expect chapters_for(cut)[0].closing == "The track stops here, short of your drawing."
}

test "a reversing loop whose stem is under furniture still has to be closed" {
  var made = Example.there_and_back.drawing()
  made.room.furniture = [Block { left: 0, top: 1000, right: 700, bottom: 1600 }]
  made.requests.clear()
  built = Family { made }.built()
  closing = chapters_for(built)[0].closing
  expect closing.starts_with("Ease the joints until piece {built.layout.pieces.size} meets piece ")
  expect closing.ends_with(". The track starts short of your drawing.")
}

test "the words fix a start however it faces, and however near it is to a wall or the furniture" {
  room = Room {
    width_cm: 100,
    depth_cm: 100,
    furniture: [Block { left: 253, top: 207, right: 864, bottom: 888 }],
  }

  shapes = all_placements().map(placement => placement.shape)
  var rng = random.new(1), laid = 0
  for _ in 0..20_000 {
    at = Point { x: rng.float(), y: rng.float() } * 1000.0
    start = Pose { at, heading: rng.float() * 720.0 - 360.0 }
    run = Run {
      role: :open_line,
      pieces: [Piece { shape: shapes[rng.below(shapes.size)], start }],
      is_whole: true,
    }

    [chapter] = chapters_for(Railway([run], family_box(), room, [])) else continue
    expect_to_fix(chapter.opening, start)
    expect spots_in(chapter.opening).all(spot => room.is_bare_floor(spot))
    laid += 1
  }

  expect laid > 1000
}

// The opening of a line that starts at the switch among these, with its joint bent this far.
fn branch_opening(shapes: [Shape], bend: F64) -> (Text, Pose) {
  host = chain(Pose { at: Point { x: 500.0, y: 500.0 } }, shapes)
  switch = host.first_where(piece => piece.shape.kind == :switch) else panic("it has one")
  start = switch.end(:spare)?.turned(bend) else panic("it's a switch")
  runs = [
    Run { role: :open_line, pieces: host, is_whole: true },
    Run { role: :branch, pieces: chain(start, [Shape { kind: :long_straight }]), is_whole: true },
  ]
  (chapters_for(Railway(runs, family_box(), large_room, []))[1].opening, start)
}

test "a start at a switch is measured too, if that has another free end or the joint is well bent" {
  (straight, switch) = (Shape { kind: :long_straight }, Shape { kind: :switch })
  expect branch_opening([straight, switch, straight], 1.9).0 == "Start at the free end of piece 2."
  for (words, start) in [
    branch_opening([straight, switch, straight], 2.8),
    branch_opening([straight, switch], 0.0),
  ] {
    expect words.starts_with("Start at the free end of piece 2")
    expect_to_fix(words, start)
  }
}

test "a switch is described as it looks to someone who's following the line" {
  expect Way.all.map(way => manner(Piece { shape: Shape { kind: :switch, side: Side.right, way } }))
    == [
      ", single end first, going straight, with its free arm on the right",
      ", single end first, bending right, with its free arm on the left",
      ", forked end first, going straight, with its free arm on the left",
      ", forked end first, bending left, with its free arm on the right",
    ]
}

test "the steps cover every piece once, in order" {
  for example in Example.all {
    built = Family { made: example.drawing() }.built()
    var next = 0
    for step in chapters_for(built).flat_map(chapter => chapter.steps) {
      expect step.first == next and step.last >= step.first
      next = step.last + 1
    }

    expect next == built.layout.pieces.size
  }
}

test "the changes are what to take up, and then each run of new pieces, by its number in the whole" {
  (long, medium) = (Shape { kind: :long_straight }, Shape { kind: :medium_straight })
  start = Pose { at: Point { x: 500.0, y: 700.0 } }
  kept = chain(start, [long, medium, long, Shape { kind: :turntable }])
  line = chain(start, [long, Shape { kind: :switch }, long, medium, medium])
  spare = line[1].end(:spare) else panic("it's a switch")
  runs = [
    Run { role: :open_line, pieces: line, is_whole: true },
    Run { role: :branch, pieces: chain(spare, [long]), is_whole: true },
  ]

  built = Railway(runs, family_box(), large_room, [])
  chapters = changes_for(built, Changes(kept, built.layout.pieces))
  expect chapters.flat_map(lines_of).filter(words => words != "") == [
    "Take up",
    "Each letter marks where a piece lies now. Leave the other pieces just as they are.",
    "A: 1 medium straight",
    "B: 1 turntable",
    "Line",
    "Start at the free end of piece 1. That's 72 cm from the left wall and 70 cm from the top one, heading straight for the spot 279 cm from the left wall and 70 cm from the top one.",
    "2: 1 switch, single end first, going straight, with its free arm on the left",
    "Ease the joints until piece 2 meets piece 3.",
    "Line",
    "Start at the free end of piece 3.",
    "4–5: 2 medium straights",
    "Branch",
    "Start at the free end of piece 2.",
    "6: 1 long straight",
  ]
}

test "a line that has a break between two kept parts gets a start for each" {
  var family = family_keeping([
    [Point { x: 200.0, y: 400.0 }, Point { x: 848.0, y: 400.0 }],
    [Point { x: 1600.0, y: 400.0 }, Point { x: 2248.0, y: 400.0 }],
  ])
  family.give_away_spares()
  family.draw_curve_ignoring_track([(85, 40), (160, 40)])
  chapters = chapters_for(family.built())
  expect chapters.map(chapter => spots_in(chapter.opening)[0].x) == [200.0, 1600.0]
}

test "numbers keep off a bridge's span, where they could belong to either track" {
  bridge = Piece { shape: Shape { kind: :bridge } }
  start = Pose { at: Point { x: 288.0, y: -108.0 }, heading: 90.0 }
  below = Piece { shape: Shape { kind: :long_straight }, start }
  var laid = Layout(family_box())
  for piece in [bridge, below] { _ = laid.lay(piece) }
  expect label_place(bridge, laid).distance(Point { x: 115.2 }) < 0.01
  expect label_place(below, laid).distance(Point { x: 288.0, y: -64.8 }) < 0.01
}
