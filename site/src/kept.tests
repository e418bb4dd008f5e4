import json
import ./drawing { Drawing }
import ./examples { Example }
import ./family { Family }
import ./geometry { Pose }
import ./pieces { Shape, chain }
import ./toy_box { ToyBox, family_box }

test "the record has every piece, turntables too, and is read back just as it was saved" {
  var made = Example.all[each(0..4)].drawing()
  built = Family { made }.built()
  made.keep(built)
  expect made.kept_pieces() == built.layout.pieces
  expect json.decode<Drawing>(json.encode(made)) == made
}

test "the record says what each line branches from, and where it stops" {
  var made = Example.living_room.drawing()
  made.keep(Family { made }.built())
  expect made.kept.map(line => line.hosts) == [[], [0]]
  expect made.kept.map(line => line.dead_ends.map(end => end.end)) == [[], [End.exit]]
}

test "a line needs the play of its worst joint" {
  (bend, gap, needed) =
    each((0.9, 0.9, Play.snug), (1.1, 0.0, :usual), (0.0, 1.1, :usual), (3.1, 0.0, :worn))
  var pieces = chain(Pose {}, List.filled(3, Shape { kind: :long_straight }))
  pieces[2].start = pieces[2].start.ahead(gap).turned(bend)
  var laid = Layout(ToyBox { ..family_box(), play: :worn })
  for piece in pieces { _ = laid.lay(piece) }
  expect play_needed(laid, 0, 2) == needed and play_needed(laid, 0, 0) == :snug
}
