import json

// The floor that most tests of the search draw on. It's larger than the page's own.
pub const large_room = Room { width_cm: 280, depth_cm: 190 }

pub fn large_room_with(furniture: [Block]) -> Room { Room { ..large_room, furniture } }

test "a saved room that lacks a size opens as it always has" {
  expect json.decode<Room>("\{}") == Room { width_cm: 280, depth_cm: 190 }
}
