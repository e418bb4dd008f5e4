// Drawings that are well clear of the walls and the furniture.
import json
import random { Rng }
import ./drawing { Drawing }
import ./family { Family }
import ./geometry { direction }
import ./pieces { Kind }
import ./room { Block, Spot }
import ./ruler { points_along }
import ./scenes { any_stroke }
import ./sliding { Shift }

fn is_clear_of(block: Block, made: Drawing) -> Bool {
  made.paths().flat_map(path => points_along(path)).all(point => block.distance(point) >= 300.0)
}

// Its strokes may reach to just 30 cm from the left and the top wall. Some are drawn with the keys,
// whose even steps make for ties.
fn any_family(edit rng: Rng) -> Family {
  var small = Drawing { room: Room { width_cm: 150, depth_cm: 100 } }
  for _ in 0..=rng.below(2) {
    corners = List.filled_by(2 + rng.below(3), _ => {
      Point { x: F64(rng.below(16)), y: F64(rng.below(11)) } * 100.0
    })

    small.add_stroke(match rng.below(4) {
      0 => corners
      1 => corners + [corners[0]]
      else => any_stroke(edit rng, small)
    })
  }

  var family = Family { made: Drawing { room: Room { width_cm: 330, depth_cm: 260 } } }
  for path in small.paths() {
    family.made.add_stroke(path.map(point => point + Point { x: 300.0, y: 300.0 }))
  }

  if rng.chance(0.4) {
    for kind in Kind.all { family.box.counts[kind] = (family.box.count(kind) + 1) / 2 }
  }

  family
}

// Crowds the drawing with small things, which are all at least 30 cm from it.
fn furnish(edit rng: Rng, edit made: Drawing) {
  made.room.furniture.clear()
  drawn = made.paths().flat_map(path => points_along(path))
  for _ in 0..30 {
    corner =
      made.room.spot((rng.choice(drawn) else return) + direction(rng.float() * 360.0) * 305.0)
    block = Block.between(corner, Spot.near(corner.point() + direction(rng.float() * 360.0) * 90.0))
    if is_clear_of(block, made) { made.room.furniture.push(block) }
  }
}

test "a drawing that fits with 30 cm all round gets the same track wherever it's moved" {
  set_time_limit(3m)
  var rng = random.new(each(0..80))
  var family = any_family(edit rng)

  // It may have been drawn after a move, and so be off the floor without that.
  if rng.chance(0.3) {
    family.made.slid_in_all = Shift { x: rng.below(9000) - 4500, y: 700 }
  }

  first = family.built()
  if not first.is_complete() { return }

  var gone = Shift {}
  for _ in 0..3 {
    step =
      family.made.allowed_shift(Shift { x: rng.below(1201) - gone.x, y: rng.below(1001) - gone.y })
    family.made.slide(step)
    gone = Shift { x: gone.x + step.x, y: gone.y + step.y }
    furnish(edit rng, edit family.made)
    family.made = json.decode<Drawing>(json.encode(family.made))

    built = family.built()
    expect built.is_complete() and built.layout.pieces.size == first.layout.pieces.size
    for i, piece in built.layout.pieces {
      before = first.layout.pieces[i]
      expect piece.shape == before.shape
      expect piece.start.at.distance(before.start.at + gone.point()) < 0.001
    }
  }
}
