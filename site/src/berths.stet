// A dead end of the track that's laid, and its place for a turntable.
import ./geometry { Point, Pose }
import ./pieces { Piece, Shape }

// A line that the search couldn't finish gets no turntables.
pub type Berth = turntable | free | no_space | none_left | unfinished

// `requests` are the indexes of the requests for a turntable that belong to this dead end.
pub data DeadEnd {
  pose: Pose,
  drawn: Point,
  berth: Berth,
  requests: List<Size> = [],
  has_kept_turntable: Bool = false,
}

pub fn DeadEnd.is_wanted(self) -> Bool { not @requests.is_empty() }

pub fn DeadEnd.is_left_out(self) -> Bool { @is_wanted() and @berth != :turntable }

// Where the middle of its turntable is, or would be.
pub fn DeadEnd.center(self) -> Point { turntable_at(@pose).middle().at }

pub fn turntable_at(start: Pose) -> Piece { Piece { shape: Shape { kind: :turntable }, start } }
