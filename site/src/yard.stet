// A layout that's being put down in a room. It takes a piece only if there's space for it.
import ./footprint { Footprint, Ground }
import ./layout { Layout }
import ./pieces { Piece }
import ./room { Room }
import ./toy_box { ToyBox }

// Whether a piece is inside the walls, off the furniture, and clear of all these others.
pub spec fn has_place(piece: Piece, others: [Piece], room: Room) -> Bool {
  Footprint(piece).fits_in(room)
    and (every other in others { not Footprint(other).overlaps(Footprint(piece)) })
}

pub spec fn is_tidy(pieces: [Piece], room: Room) -> Bool {
  every i, piece in pieces { has_place(piece, pieces[..i], room) }
}

pub type Yard { pub readonly layout: Layout, pub readonly ground: Ground }
  claim is_tidy(@layout.pieces, @ground.room)
  claim @ground.corridor is none
  claim @ground.taken.size == @layout.pieces.size
  claim every i, piece in @layout.pieces { identical(@ground.taken[i], Footprint(piece)) }

pub fn Yard.new(box: ToyBox, room: Room) -> Yard {
  claim identical(result.layout.box, box) and identical(result.ground.room, room)
  claim result.layout.pieces.is_empty()

  Yard { layout: Layout(box), ground: Ground { room } }
}

pub fn Yard.has_space(self, piece: Piece) -> Bool {
  claim result == has_place(piece, @layout.pieces, @ground.room)

  @ground.is_free(Footprint(piece))
}

// Returns false if the box has no more of its kind, or there's no space for it.
pub fn Yard.lay(edit self, piece: Piece) -> Bool {
  spec is_in_stock = old @layout.used(piece.shape.kind) < old @layout.box.count(piece.shape.kind)
  claim result == (is_in_stock and has_place(piece, old @layout.pieces, @ground.room))
  claim if result { identical(@layout.pieces, old @layout.pieces + [piece]) }
  claim if not result { identical(self, old self) }
  claim identical(@layout.box, old @layout.box) and identical(@ground.room, old @ground.room)

  if not @has_space(piece) or not @layout.lay(piece) { return false }
  @ground.taken.push(Footprint(piece))
  true
}
