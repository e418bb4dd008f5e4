// How far the strokes can slide across the floor. Lengths are whole millimeters, as they're saved,
// so that no rounding can change a stroke's shape.
import json { Json }
import ./geometry { Point }
import ./room { Room, Spot }

// A shorter move is taken for a slip of the hand.
const least_move = 10

// To the right, and down the plan.
pub data Shift { x: Int = 0, y: Int = 0 }
pub Shift is Json

// No floor is so large that a stroke could go further than 6 m.
pub fn Shift.near(way: Point) -> Shift {
  Shift {
    x: way.x.round().to_int_clamped(-6000, 6000),
    y: way.y.round().to_int_clamped(-6000, 6000),
  }
}

pub fn Shift.point(self) -> Point { Point { x: F64(@x), y: F64(@y) } }

// As much of this shift as the walls allow these spots, or no shift at all if that's under 1 cm.
pub fn Shift.allowed(self, spots: [Spot], room: Room) -> Shift {
  x = between_walls(@x, spots.map(spot => Int(spot.x)), room.width_cm * 10)
  y = between_walls(@y, spots.map(spot => Int(spot.y)), room.depth_cm * 10)
  if x * x + y * y < least_move * least_move { Shift {} } else { Shift { x, y } }
}

// The near wall is at 0. A place can only be past the far one.
fn between_walls(wanted: Int, places: [Int], far_wall: Int) -> Int {
  (some(least), some(most)) = (places.min(), places.max()) else return 0
  wanted.clamp(-least, max(far_wall - most, 0))
}

// The shift has to be one that's allowed for this stroke.
pub fn Shift.applied_to(self, stroke: [Spot]) -> List<Spot> {
  stroke.map(spot => Spot { x: spot.x + @x, y: spot.y + @y })
}

// Whether sliding one stroke this far gives the other.
pub fn Shift.leads(self, from: [Spot], to: [Spot]) -> Bool {
  from.map(spot => (spot.x + @x, spot.y + @y)) == to.map(spot => (Int(spot.x), Int(spot.y)))
}
