// Drawings to start from. The usual toy box can build every one.
import ./doodles { curve, eight }
import ./drawing { Drawing }
import ./geometry { Point }
import ./room { Room, playroom }

pub table Example | label: Str {
  living_room     | "Round the coffee table"
  figure_of_eight | "Figure of eight"
  passing_loop    | "Station with a passing loop"
  there_and_back  | "There and back again"
}

// It's drawn on a floor of this one's size, and is shrunk if that's smaller than the playroom.
pub fn Example.drawing(self, floor: Room = playroom) -> Drawing {
  scale = min(1.0, min(floor.width() / playroom.width(), floor.depth() / playroom.depth()))
  var made = Drawing { room: Room { ..floor, furniture: [] } }
  for stroke in @strokes() { made.add_stroke(stroke.map(point => point * scale)) }
  if self == :living_room {
    made.add_furniture(Point {}, Point { x: 900.0, y: 330.0 } * scale)
    made.add_furniture(Point { x: 430.0, y: 800.0 } * scale, Point { x: 790.0, y: 1100.0 } * scale)
  }

  if @turntable() is some(at) { made.requests.push(made.room.spot(at * scale)) }
  made
}

fn Example.strokes(self) -> List<List<Point>> {
  match self {
    :living_room => [
      curve([
        (600.0, 520.0), (1000.0, 520.0), (1750.0, 1330.0), (2200.0, 1330.0), (2200.0, 620.0),
        (1750.0, 620.0), (1000.0, 1400.0), (180.0, 1400.0), (180.0, 520.0), (600.0, 520.0),
      ]),
      curve([(2180.0, 830.0), (2200.0, 250.0), (1550.0, 230.0)]),
    ]
    :figure_of_eight => [eight(1200.0, 800.0, 900.0, 460.0)]
    :passing_loop => [
      curve([
        (1200.0, 300.0), (2100.0, 300.0), (2100.0, 700.0), (2100.0, 1100.0), (1700.0, 1100.0),
        (700.0, 1100.0), (300.0, 1100.0), (300.0, 700.0), (300.0, 300.0), (1200.0, 300.0),
      ]),
      curve([(650.0, 1100.0), (900.0, 1350.0), (1500.0, 1350.0), (1750.0, 1100.0)]),
    ]
    :there_and_back => [
      curve([
        (350.0, 1300.0), (900.0, 1300.0), (1500.0, 1300.0), (2200.0, 1300.0), (2200.0, 300.0),
        (1300.0, 300.0), (1400.0, 900.0), (950.0, 1300.0),
      ]),
    ]
  }
}

table Example.turntable(self) -> Point? {
  :living_room    => Point { x: 1550.0, y: 230.0 }
  :there_and_back => Point { x: 350.0, y: 1300.0 }
  else            => none
}
