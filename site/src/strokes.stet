// A stroke as it's saved: the spots that the hand went through.
import ./geometry { Point }
import ./room { Room, Spot }
import ./trail { Trail }

pub fn path_of(stroke: [Spot]) -> List<Point> { stroke.map(spot => spot.point()) }

pub fn distance_to(stroke: [Spot], point: Point) -> F64 {
  Trail.along(path_of(stroke))?.distance(point) else F64.infinity()
}

// A stroke that's wholly beyond a floor that has been made smaller is set aside.
pub fn is_in_sight(stroke: [Spot], room: Room) -> Bool {
  Trail.along(path_of(stroke)) is some(trail) and trail.points.any(point => room.is_floor(point))
}
