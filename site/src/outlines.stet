// The text of SVG paths and transforms, in the floor's millimeters.
import ./geometry { Point, Pose }
import ./pieces { Rail, track_width }

const groove_offset = 13.0

pub fn xy(point: Point) -> Text { "{point.x.to_fixed(1)} {point.y.to_fixed(1)}" }

// Puts something that's drawn at the origin, facing right, at this pose.
pub fn placement(pose: Pose) -> Text {
  "translate({xy(pose.at)}) rotate({pose.heading.to_fixed(2)})"
}

pub fn polyline(points: [Point]) -> Text { "M " + points.map(xy).join(" L ") }

// A rail that runs this far to the right of another.
fn beside(rail: Rail, offset: F64) -> Rail {
  start = rail.start.turned(90.0).ahead(offset).turned(-90.0)
  Rail { start, length: rail.length - offset * rail.turn.to_radians(), turn: rail.turn }
}

// A path from the rail's start, without the command that goes there.
fn along(rail: Rail) -> Text {
  (from, to) = (xy(rail.start.at), xy(rail.finish().at))
  if rail.turn == 0.0 { return "{from} L {to}" }
  radius = rail.radius().to_fixed(1)
  "{from} A {radius} {radius} 0 0 {if rail.turn > 0.0 { 1 } else { 0 }} {to}"
}

pub fn body(rails: [Rail]) -> Text {
  edge = track_width / 2.0
  rails
    .map(rail => "M {along(beside(rail, -edge))} L {along(beside(rail, edge).reversed())} Z")
    .join(" ")
}

pub fn grooves(rails: [Rail]) -> Text {
  rails
    .map(rail => "M {along(beside(rail, -groove_offset))} M {along(beside(rail, groove_offset))}")
    .join(" ")
}

expect body([Rail { start: Pose { at: Point { x: 10.0, y: 30.0 } }, length: 54.0 }])
  == "M 10.0 10.0 L 64.0 10.0 L 64.0 50.0 L 10.0 50.0 Z"
