// Finds what the rubber is pressed on.
import ./geometry { Point }
import ./room { Room, Spot }
import ./strokes { distance_to, is_in_sight }

// These are in millimeters.
const near_miss = 130.0
const direct_hit = 25.0

// Each is given by its index.
pub type Rubbed = stroke(Size) | furniture(Size)

// It's the stroke or the furniture that's on top here. On bare floor, a near miss will do.
pub fn rubbed_at(at: Point, strokes: [List<Spot>], room: Room) -> Rubbed? {
  block = room.furniture.find_last_where(it => it.distance(at) == 0.0)
  reach = if block is none { near_miss } else { direct_hit }
  distances = strokes.map(stroke => {
    if is_in_sight(stroke, room) { distance_to(stroke, at) } else { F64.infinity() }
  })

  if distances.min() is some(nearest) and nearest <= reach {
    return :stroke(distances.find(nearest) else panic("the least of a list is in it"))
  }

  :furniture(try block)
}
