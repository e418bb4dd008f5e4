// The floor, and the furniture that track has to go round.
import json { Json }
import ./geometry { Point }

pub type Centimeters = Int where 100 <= it <= 600, "Enter from 100 to 600 cm."

// A distance from the left or the top wall, in millimeters.
pub type Offset = Int where 0 <= it <= 6000

// A point as it's saved.
pub data Spot { x: Offset, y: Offset }
pub Spot is Json

pub fn Spot.point(self) -> Point { Point { x: F64(@x), y: F64(@y) } }

// It may be beyond a floor that has been made smaller.
pub fn Spot.near(point: Point) -> Spot {
  Spot { x: point.x.round().to_int_clamped(0, 6000), y: point.y.round().to_int_clamped(0, 6000) }
}

// A piece of furniture, seen from above.
pub data Block { left: Offset, top: Offset, right: Offset, bottom: Offset }
pub Block is Json

pub fn Block.between(a: Spot, b: Spot) -> Block {
  Block { left: min(a.x, b.x), top: min(a.y, b.y), right: max(a.x, b.x), bottom: max(a.y, b.y) }
}

pub fn Block.width(self) -> F64 { F64(@right - @left) }
pub fn Block.depth(self) -> F64 { F64(@bottom - @top) }

// For a point inside it, this is the point itself.
pub fn Block.nearest(self, point: Point) -> Point {
  Point {
    x: max(F64(@left), min(point.x, F64(@right))),
    y: max(F64(@top), min(point.y, F64(@bottom))),
  }
}

// This is zero for a point inside it.
pub fn Block.distance(self, point: Point) -> F64 { point.distance(@nearest(point)) }

// The default sizes are only for reading a saved room that lacks one, so they can't change. Code
// gives both sizes, or starts from a room that has a name.
pub data Room {
  width_cm: Centimeters = 280,
  depth_cm: Centimeters = 190,
  furniture: List<Block> = [],
}

pub Room is Json

// The floor that the page starts with.
pub const playroom = Room { width_cm: 240, depth_cm: 160 }

pub fn Room.width(self) -> F64 { F64(@width_cm * 10) }
pub fn Room.depth(self) -> F64 { F64(@depth_cm * 10) }

// The nearest spot that's on the floor.
pub fn Room.spot(self, point: Point) -> Spot {
  Spot {
    x: point.x.round().to_int_clamped(0, @width_cm * 10),
    y: point.y.round().to_int_clamped(0, @depth_cm * 10),
  }
}

// A stroke that strays over a wall is kept right on it, so that counts as floor.
pub fn Room.is_floor(self, point: Point) -> Bool {
  -1.0 <= point.x <= @width() + 1.0 and -1.0 <= point.y <= @depth() + 1.0
}

pub fn Room.is_bare_floor(self, point: Point) -> Bool {
  @is_floor(point) and @furniture.all(block => block.distance(point) > 0.0)
}

// Whether a disc fits here, without touching a wall or any furniture.
pub fn Room.has_space(self, center: Point, radius: F64) -> Bool {
  radius <= center.x <= @width() - radius
    and radius <= center.y <= @depth() - radius
    and @furniture.all(block => block.distance(center) >= radius)
}
