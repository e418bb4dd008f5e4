// Requests for turntables, and the dead ends that they belong to.
//
// A request is saved as a spot at the tip of a stroke, which stays put however the track is fitted.
// `tips_of` finds that tip again, and `requests_for` matches it to a dead end of the track. If the
// tip is no longer a dead end, the request has lapsed, but it's still saved.
import ./berths { DeadEnd }
import ./ends { end_drift, is_same_end }
import ./geometry { Point }
import ./lines { Line }
import ./room { Room, Spot }
import ./sliding { Shift }
import ./strokes { distance_to, is_in_sight, path_of }
import ./trail { Trail }

// A drawing that was saved long ago has its requests at the ends of the track, up to this many
// millimeters off.
const old_request_reach = 250.0

// The stroke that a request was made at, by its index, and which tip of it.
data Owner { stroke: Size, tip: Point }

// For each request, the tip of the stroke that it was made at. It's none while that's set aside.
pub fn tips_of(requests: [Spot], strokes: [List<Spot>], room: Room) -> List<Point?> {
  requests.map(request => {
    owner = try owner_of(request, strokes, room)
    if is_in_sight(strokes[owner.stroke], room) { owner.tip } else { none }
  })
}

// Where one stroke carries on from another, it's the earlier.
fn owner_of(request: Spot, strokes: [List<Spot>], room: Room) -> Owner? {
  var owner: Owner? = none
  var best = (old_request_reach, 0.0)
  for index in nearest_strokes(request, strokes) {
    path = path_of(strokes[index])
    for inward in [path, path.reversed()] {
      trail = Trail.along(inward) else continue

      // If furniture or a wall covers the tip, the track ended where the bare floor does.
      bare = trail.points.first_where(point => room.is_bare_floor(point)) else trail.first()
      to_tip = trail.first().distance(request.point())
      miss = (min(to_tip, bare.distance(request.point())), to_tip)
      if miss < best {
        (owner, best) = (Owner { stroke: index, tip: trail.first() }, miss)
      }
    }
  }

  owner
}

// The indexes of the stroke that's nearest to a request, and of any that are about as near.
fn nearest_strokes(request: Spot, strokes: [List<Spot>]) -> List<Size> {
  distances = strokes.map(stroke => distance_to(stroke, request.point()))
  least = distances.min() else return []
  List.filled_by(strokes.size, i => Size(i)).filter(i => distances[i] <= least + end_drift)
}

// The indexes of the requests that belong to one of these dead ends. `tips` are from `tips_of`.
pub fn requests_for(end: DeadEnd, ends: [DeadEnd], tips: [Point?]) -> List<Size> {
  claim every i in result {
    tips.get(i) is some(some(tip)) and end.drawn.distance(tip) <= 50.0
  }

  var found = List<Size>()
  for i, requested in tips {
    tip = requested else continue
    if not is_same_end(end.drawn, tip) { continue }
    if ends.all(other => other.drawn.distance(tip) >= end.drawn.distance(tip)) { found.push(i) }
  }

  found
}

// Whether there's still a request for the kept turntable at the dead end that was drawn here. That
// goes by the spot alone, since `renewed` put it right there.
pub fn is_still_wanted(drawn: Spot, requests: [Spot]) -> Bool {
  requests.any(request => is_same_end(request.point(), drawn.point()))
}

// The functions from here on give the requests as they are after a change.

pub fn with_request(requests: [Spot], end: DeadEnd) -> List<Spot> {
  requests + [Spot.near(end.drawn)]
}

pub fn withdrawn(requests: [Spot], ends: [DeadEnd]) -> List<Spot> {
  List
    .filled_by(requests.size, i => Size(i))
    .filter(i => not ends.any(end => end.requests.has(i)))
    .map(i => requests[i])
}

// As the track is kept, each request that has its turntable moves right to that dead end, so that
// no new one can be nearer to it.
pub fn renewed(requests: [Spot], ends: [DeadEnd]) -> List<Spot> {
  served = ends.filter(end => end.berth == :turntable)
  withdrawn(requests, served) + served.map(end => Spot.near(end.drawn))
}

// A request may be a little beyond its stroke. Only strokes stop a move, so it waits at the wall.
pub fn slid(requests: [Spot], shift: Shift) -> List<Spot> {
  requests.map(request => Spot.near(request.point() + shift.point()))
}

// A request goes with the stroke that's rubbed out, unless another is about as near to it. One that
// has lapsed always goes with its own, or the stroke that carried that on would get it. The strokes
// still include the rubbed one, and are read as these lines.
pub fn after_rubbing(
  rubbed: Size,
  requests: [Spot],
  strokes: [List<Spot>],
  all_lines: [Line],
  room: Room,
) -> List<Spot> {
  dead_ends = all_lines.flat_map(line => line.dead_ends())
  others = List.filled_by(strokes.size, i => Size(i)).filter(i => i != rubbed)
  requests.filter(request => {
    has_lapsed_on_it = owner_of(request, strokes, room) is some(owner)
      and owner.stroke == rubbed
      and not dead_ends.any(end => is_same_end(end, owner.tip))
    reach = distance_to(strokes[rubbed], request.point()) + end_drift
    not has_lapsed_on_it and others.any(i => distance_to(strokes[i], request.point()) <= reach)
  })
}
