// Closes a gap as a parent does, by easing every joint a little until the two ends meet.
import ./geometry { Point, Pose, direction, turn_between }
import ./pieces { Piece, Shape }
import ./toy_box { Play }

const most_rounds = 16

// A little of the play is left over, so that rounding can't take a joint past its limit.
const usable_share = 0.95

// A movement of the chain's far end, in millimeters and degrees.
data Deflection { x: F64 = 0.0, y: F64 = 0.0, turn: F64 = 0.0 }
Deflection is vector

fn Deflection.dot(self, other: Deflection) -> F64 {
  @x * other.x + @y * other.y + @turn * other.turn
}

fn Deflection.cross(self, other: Deflection) -> Deflection {
  Deflection {
    x: @y * other.turn - @turn * other.y,
    y: @turn * other.x - @x * other.turn,
    turn: @x * other.y - @y * other.x,
  }
}

// One way in which one joint can give. `amount` is the share of its play that's in use, from
// `least` to 1, and `effect` is what all of that play does to the far end.
data Give { least: F64, amount: F64 = 0.0, effect: Deflection = Deflection {} }

fn Give.can_follow(self, pull: Deflection) -> Bool {
  if @effect.dot(pull) > 0.0 { @amount < 1.0 } else { @amount > @least }
}

// Lays the shapes from `start` so that they finish at `target`. There's a joint before each piece.
// Returns none if the joints haven't enough play between them.
pub fn ease_to(target: Pose, start: Pose, shapes: [Shape], play: Play) -> List<Piece>? {
  // Each joint can be pulled apart, and bent either way.
  var gives = shapes.flat_map(_ => [Give { least: 0.0 }, Give { least: -1.0 }])
  for _ in 0..most_rounds {
    pieces = lay(start, shapes, gives, play)
    finish = (try pieces.last()).rail().finish()
    offset = target.at - finish.at
    miss = Deflection {
      x: offset.x,
      y: offset.y,
      turn: turn_between(finish.heading, target.heading),
    }

    if miss.dot(miss) < 0.0004 { return pieces }

    measure_effects(edit gives, pieces, finish.at, play)
    share_out(edit gives, miss)
  }

  none
}

fn lay(start: Pose, shapes: [Shape], gives: [Give], play: Play) -> List<Piece> {
  var pieces = List<Piece>(), next = start
  for i, shape in shapes {
    gap = gives[2 * i].amount * play.gap * usable_share
    bend = gives[2 * i + 1].amount * play.bend * usable_share
    piece = Piece { shape, start: next.ahead(gap).turned(bend) }
    next = piece.rail().finish()
    pieces.push(piece)
  }

  pieces
}

fn measure_effects(edit gives: List<Give>, pieces: [Piece], finish: Point, play: Play) {
  bend = play.bend * usable_share
  for i, piece in pieces {
    slide = direction(piece.start.heading) * (play.gap * usable_share)
    lever = (finish - piece.start.at) * bend.to_radians()
    gives[2 * i].effect = Deflection { x: slide.x, y: slide.y }
    gives[2 * i + 1].effect = Deflection { x: -lever.y, y: lever.x, turn: bend }
  }
}

// Spreads the miss as evenly as it can over the joints that still have play in the right direction.
fn share_out(edit gives: List<Give>, miss: Deflection) {
  first_try = pull_for(miss, gives)
  pull = pull_for(miss, gives.filter(give => give.can_follow(first_try)))
  for edit give in gives {
    if give.can_follow(first_try) {
      give.amount = (give.amount + give.effect.dot(pull)).clamp(give.least, 1.0)
    }
  }
}

// The pull on the far end that moves it by `miss`, if each joint gives in proportion to the pull
// that it feels. That's three linear equations, which Cramer's rule solves.
fn pull_for(miss: Deflection, gives: [Give]) -> Deflection {
  // Starting just above zero keeps the equations solvable when no joint can give.
  var x = Deflection { x: 0.001 }, y = Deflection { y: 0.001 }, turn = Deflection { turn: 0.001 }
  for give in gives {
    x += give.effect * give.effect.x
    y += give.effect * give.effect.y
    turn += give.effect * give.effect.turn
  }

  Deflection { x: miss.dot(y.cross(turn)), y: miss.dot(turn.cross(x)), turn: miss.dot(x.cross(y)) }
    / x.dot(y.cross(turn))
}
