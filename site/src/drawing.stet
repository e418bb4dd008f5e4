// All that a person has drawn. The track isn't kept, since the same drawing always gives the same.
import json { Json }
import ./geometry { Point }
import ./room { Room, Spot }

const playroom = Room { width_cm: 240, depth_cm: 160 }

pub data Drawing { room: Room = playroom, strokes: List<List<Spot>> = [] }
pub Drawing is Json

pub fn Drawing.paths(self) -> List<List<Point>> {
  @strokes.map(stroke => stroke.map(spot => spot.point()))
}

pub fn Drawing.add_stroke(edit self, path: [Point]) {
  @strokes.push(path.map(point => @room.spot(point)))
}
