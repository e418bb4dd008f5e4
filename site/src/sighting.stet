// How to place a line's first piece with a tape: where it starts, and a second spot to aim it at.
import ./geometry { Point, Pose }
import ./room { Room }

// Rounding to centimeters moves each spot by up to 7 mm, which is under 2° at this distance. A
// nearer spot is given in millimeters. Even that will do, as no piece is shorter than 54 mm.
const long_sight = 450.0

// The spot keeps this far from walls and furniture, so that rounding can't put it on them.
const margin = 8.0
const stride = 10.0

pub data Sighting { start: Pose, aim: Point }

// It aims as far ahead as there's bare floor.
pub fn Sighting.new(start: Pose, room: Room) -> Sighting {
  var distance = 0.0
  while room.has_space(start.ahead(distance + stride).at, margin) { distance += stride }
  Sighting { start, aim: start.ahead(distance).at }
}

pub fn Sighting.in_words(self) -> Text {
  decimals = if @start.at.distance(@aim) < long_sight { 1 } else { 0 }
  "{from_walls(@start.at, decimals)}, heading straight for the spot {from_walls(@aim, decimals)}"
}

fn from_walls(spot: Point, decimals: Int) -> Text {
  (across, down) = ((spot.x / 10.0).to_fixed(decimals), (spot.y / 10.0).to_fixed(decimals))
  "{across} cm from the left wall and {down} cm from the top one"
}
