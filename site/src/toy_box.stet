// What the family owns: how many pieces of each kind, and how loosely they fit together.
import json { Json }
import ./geometry { Pose, turn_between }
import ./pieces { Kind }

pub const most_of_a_kind = 200

pub type Count = Int where 0 <= it <= most_of_a_kind, "Enter a whole number from 0 to 200."

// One joint can bend by `bend` degrees either way, and be pulled `gap` millimeters apart.
pub table Play | label: Str  | bend: F64 | gap: F64 {
  snug         | "Snug"      | 1.0       | 1.0
  usual        | "Usual"     | 3.0       | 2.0
  worn         | "Well worn" | 5.0       | 3.0
}

pub Play is Json

// Whether two ends, each facing out of its piece, are close enough and square enough to be joined.
pub fn Play.allows(self, a: Pose, b: Pose) -> Bool {
  a.at.distance(b.at) <= @gap and kink(a, b) <= @bend
}

// How far two ends are from facing each other squarely, in degrees.
pub fn kink(a: Pose, b: Pose) -> F64 { turn_between(a.heading + 180.0, b.heading).abs() }

pub data ToyBox { counts: Map<Kind, Count> = Map(), play: Play = :usual }
pub ToyBox is Json

pub fn ToyBox.count(self, kind: Kind) -> Count { @counts.get(kind) else 0 }

pub fn ToyBox.total(self) -> Int { Kind.all.sum(kind => Int(@count(kind))) }

// A box that holds just these pieces.
pub fn holding(counts: [(Kind, Count)]) -> ToyBox {
  ToyBox { counts: Map.of(counts, pair => pair) }
}

// What a family might have after a large set and a birthday or two.
pub fn family_box() -> ToyBox {
  holding([
    (:long_straight, 8),
    (:medium_straight, 10),
    (:short_straight, 6),
    (:mini_straight, 6),
    (:large_curve, 20),
    (:small_curve, 8),
    (:switch, 4),
    (:bridge, 1),
    (:turntable, 1),
  ])
}
