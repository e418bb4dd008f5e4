// Drawings and toy boxes that are made at random, as a child might make them. The same seed always
// gives the same scene.
import random { Rng }
import ./doodles { curve, oval }
import ./drawing { Drawing }
import ./geometry { Point }
import ./pieces { Kind }
import ./room { Room }
import ./ruler { depth_in, points_along }
import ./toy_box { Play, ToyBox, family_box }

pub data Scene { room: Room, strokes: List<List<Point>>, box: ToyBox }

pub fn Scene.new(seed: Int) -> Scene {
  var rng = random.new(seed)
  var made = Drawing {
    room: Room { width_cm: 150 + rng.below(151), depth_cm: 100 + rng.below(101) },
  }

  for _ in 0..rng.below(3) {
    corner = somewhere(edit rng, made.room)
    made.add_furniture(corner, corner + Point { x: rng.float(), y: rng.float() } * 600.0)
  }

  for _ in 0..=rng.below(3) { made.add_stroke(any_stroke(edit rng, made)) }
  Scene { room: made.room, strokes: made.paths(), box: any_box(edit rng) }
}

// It may be beyond a wall, since a hand can stray there.
pub fn somewhere(edit rng: Rng, room: Room) -> Point {
  Point { x: (rng.float() * 1.2 - 0.1) * room.width(), y: (rng.float() * 1.2 - 0.1) * room.depth() }
}

pub fn any_stroke(edit rng: Rng, made: Drawing) -> List<Point> {
  shake = if rng.chance(0.3) { 8.0 } else { 0.0 }
  var stroke = points_along(any_outline(edit rng, made))
  for edit point in stroke {
    point += Point { x: rng.float() - 0.5, y: rng.float() - 0.5 } * shake
  }

  stroke
}

fn any_outline(edit rng: Rng, made: Drawing) -> List<Point> {
  (width, depth) = (made.room.width(), made.room.depth())
  if rng.chance(0.2) {
    (across, down) = ((0.1 + rng.float() / 2.0) * width, (0.1 + rng.float() / 2.0) * depth)
    return oval(width / 2.0, depth / 2.0, across, down, degrees: 300 + rng.below(120))
  }

  var corners = List<Point>()
  for _ in 0..2 + rng.below(4) { corners.push(somewhere(edit rng, made.room)) }
  drawn = made.paths().flat_map(path => path)
  if rng.chance(0.5) and rng.choice(drawn) is some(point) { corners[0] = point }
  if rng.chance(0.2) and rng.choice(drawn) is some(point) { corners.push(point) }
  if rng.chance(0.3) { corners.push(corners[0]) }
  if rng.chance(0.2) { corners } else { curve(corners.map(corner => (corner.x, corner.y))) }
}

// A third of them are the usual box, a third are poorer, and a third have plenty of everything.
fn any_box(edit rng: Rng) -> ToyBox {
  var box = ToyBox { ..family_box(), play: Play.all[rng.below(3)] }
  wealth = rng.below(3)
  for kind in Kind.all {
    if wealth == 1 { box.counts[kind] = rng.below(box.count(kind) + 1) }
    if wealth == 2 { box.counts[kind] = 40 }
  }

  box
}

// The points of the strokes that need track. A dash needs none, and nor does what's on furniture.
pub fn Scene.points_to_build(self) -> List<Point> {
  @strokes
    .filter(stroke => stroke.any(point => point.distance(stroke[0]) >= 150.0))
    .flat_map(stroke => points_along(stroke))
    .filter(point => @is_off_furniture(point))
}

pub fn Scene.is_off_furniture(self, point: Point) -> Bool {
  @room.furniture.all(block => depth_in(block, point) < 0.0)
}
