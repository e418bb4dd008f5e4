// All that a plan needs from a drawing. Its parts refer to each other by their indexes, so it can
// only be made from one whole drawing.
import ./drawing { Drawing }
import ./remnants { Remnant, remnants_of }
import ./room { Room }
import ./scribble { Scribble }

pub type Brief {
  pub readonly scribble: Scribble,
  pub readonly room: Room,
  pub readonly remnants: List<Remnant>,
}

pub fn Brief.new(made: Drawing) -> Brief {
  Brief { scribble: made.scribble(), room: made.room, remnants: remnants_of(made) }
}

pub fn Brief.without_furniture(self) -> Brief {
  Brief { ..self, room: Room { ..@room, furniture: [] } }
}
