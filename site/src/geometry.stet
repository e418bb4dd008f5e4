// Points and poses on the floor. Lengths are in millimeters, and y points down the plan, so a
// heading grows clockwise. Headings are in degrees.
import json { Json }

pub data Point { x: F64 = 0.0, y: F64 = 0.0 }
pub Point is vector
pub Point is Json

pub fn Point.squared_distance(self, other: Point) -> F64 {
  (@x - other.x) * (@x - other.x) + (@y - other.y) * (@y - other.y)
}

pub fn Point.distance(self, other: Point) -> F64 { @squared_distance(other).sqrt() }

pub fn Point.dot(self, other: Point) -> F64 { @x * other.x + @y * other.y }

pub fn Point.heading_to(self, other: Point) -> F64 {
  (other.y - @y).atan2(other.x - @x).to_degrees()
}

// Turns the point about the origin, by the angle of a vector of length one.
pub fn Point.turned_by(self, unit: Point) -> Point {
  Point { x: @x * unit.x - @y * unit.y, y: @x * unit.y + @y * unit.x }
}

// The vector of length one that has this heading.
pub fn direction(heading: F64) -> Point {
  Point { x: heading.to_radians().cos(), y: heading.to_radians().sin() }
}

// The shortest turn from one heading to another, from -180 to 180. A right turn is positive.
pub fn turn_between(from: F64, to: F64) -> F64 { (to - from + 180.0).floor_mod(360.0) - 180.0 }

// A place, and the way that something there is facing.
pub data Pose { at: Point = Point {}, heading: F64 = 0.0 }
pub Pose is Json

pub fn Pose.ahead(self, distance: F64) -> Pose {
  Pose { at: @at + direction(@heading) * distance, heading: @heading }
}

pub fn Pose.turned(self, degrees: F64) -> Pose { Pose { at: @at, heading: @heading + degrees } }

pub fn Pose.reversed(self) -> Pose { @turned(180.0) }

// Where `step` leads, when it's measured from this pose and not from the origin.
pub fn Pose.then(self, step: Pose) -> Pose {
  Pose { at: @at + step.at.turned_by(direction(@heading)), heading: @heading + step.heading }
}

expect turn_between(350.0, 10.0) == 20.0
expect turn_between(10.0, 710.0) == -20.0
expect Point { x: 1.0, y: 1.0 }.distance(Point { x: 4.0, y: 5.0 }) == 5.0
expect Point {}.heading_to(Point { y: 2.0 }) == 90.0
