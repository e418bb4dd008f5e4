// How a railway differs from the track that was kept.
import ./pieces { Piece }

// `is_kept` says of each piece of the railway whether it's on the real floor already.
pub data Changes { is_kept: List<Bool>, to_take_up: List<Piece> }

pub fn Changes.new(kept: [Piece], laid: [Piece]) -> Changes {
  // A kept piece is in its place in the railway, or else it's to be taken up.
  claim every piece in kept {
    (any other in laid { piece.lies_as(other) })
      or (any listed in result.to_take_up { identical(listed, piece) })
  }

  // Nothing is taken up that isn't on the floor, or that the railway has in the same place.
  claim every listed in result.to_take_up {
    (any piece in kept { identical(listed, piece) })
      and (every other in laid { not listed.lies_as(other) })
  }

  // A piece is left out of the laying just when it's there already.
  claim result.is_kept.size == laid.size
  claim every i, other in laid {
    result.is_kept[i] == (any piece in kept { piece.lies_as(other) })
  }

  Changes {
    is_kept: laid.map(other => kept.any(piece => piece.lies_as(other))),
    to_take_up: kept.filter(piece => not laid.any(other => piece.lies_as(other))),
  }
}

// The pieces to lay, among those that these changes lead to.
pub fn Changes.new_among(self, laid: [Piece]) -> List<Piece> {
  List.filled_by(laid.size, i => i).filter(i => not @is_kept[i]).map(i => laid[i])
}

pub fn Changes.kept_count(self) -> Int { @is_kept.count(it => it) }
pub fn Changes.new_count(self) -> Int { @is_kept.count(it => not it) }
