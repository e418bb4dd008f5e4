// How far the strokes can slide across the floor. Lengths are whole millimeters, as they're saved,
// so that no rounding can change a stroke's shape.
import json { Json }
import ./geometry { Point }
import ./room { Room, Spot }

// A shorter move is taken for a slip of the hand.
const least_move = 10

// To the right, and down the plan.
pub data Shift { x: Int = 0, y: Int = 0 }
pub Shift is Json

// No floor is so large that a stroke could go further than 6 m.
pub fn Shift.near(way: Point) -> Shift {
  Shift {
    x: way.x.round().to_int_clamped(-6000, 6000),
    y: way.y.round().to_int_clamped(-6000, 6000),
  }
}

pub fn Shift.point(self) -> Point { Point { x: F64(@x), y: F64(@y) } }

pub fn Shift.then(self, next: Shift) -> Shift { Shift { x: @x + next.x, y: @y + next.y } }

// Whether a spot stays on the floor, or else goes no further out than it is.
pub spec fn Shift.suits(self, spot: Spot, room: Room) -> Bool {
  0 <= spot.x + @x <= max(room.width_cm * 10, spot.x)
    and 0 <= spot.y + @y <= max(room.depth_cm * 10, spot.y)
}

spec fn Shift.is_a_move(self) -> Bool { @x * @x + @y * @y >= 100 }

// Whether this is all of the wanted shift, both across and down, unless a wall is met that way.
spec fn Shift.is_furthest(self, wanted: Shift, spots: [Spot], room: Room) -> Bool {
  (every spot in spots { @suits(spot, room) })
    and is_all_it_can(@x, wanted.x, spots.map(spot => Int(spot.x)), room.width_cm * 10)
    and is_all_it_can(@y, wanted.y, spots.map(spot => Int(spot.y)), room.depth_cm * 10)
}

spec fn is_all_it_can(gone: Int, wanted: Int, places: [Int], far_wall: Int) -> Bool {
  gone == wanted
    or (wanted < gone <= 0 and (any place in places { place + gone == 0 }))
    or (0 <= gone < wanted and (any place in places { place + gone >= far_wall }))
}

// As much of this shift as the walls allow these spots, or no shift at all if that's under 1 cm.
pub fn Shift.allowed(self, spots: [Spot], room: Room) -> Shift {
  claim every spot in spots { result.suits(spot, room) }

  // It goes all the way that it can, unless that's under 1 cm or there's nothing to slide.
  claim result == Shift {} or (result.is_furthest(self, spots, room) and result.is_a_move())
  claim if spots.is_empty() { result == Shift {} }
  claim every way: Shift {
    if not spots.is_empty() and way.is_furthest(self, spots, room) and way.is_a_move() {
      result == way
    }
  }

  x = between_walls(@x, spots.map(spot => Int(spot.x)), room.width_cm * 10)
  y = between_walls(@y, spots.map(spot => Int(spot.y)), room.depth_cm * 10)
  if x * x + y * y < least_move * least_move { Shift {} } else { Shift { x, y } }
}

// The near wall is at 0. A place can only be past the far one.
fn between_walls(wanted: Int, places: [Int], far_wall: Int) -> Int {
  (some(least), some(most)) = (places.min(), places.max()) else return 0
  wanted.clamp(-least, max(far_wall - most, 0))
}

pub fn Shift.applied_to(self, stroke: [Spot]) -> List<Spot> {
  proved require every spot in stroke { 0 <= spot.x + @x <= 6000 and 0 <= spot.y + @y <= 6000 }

  stroke.map(spot => Spot { x: spot.x + @x, y: spot.y + @y })
}

// Whether sliding one stroke this far gives the other.
pub fn Shift.leads(self, from: [Spot], to: [Spot]) -> Bool {
  from.map(spot => (spot.x + @x, spot.y + @y)) == to.map(spot => (Int(spot.x), Int(spot.y)))
}
