// Where the player has put the furniture.
import ./floor { Square }
import ./furniture { Kind, Piece, Placement }

pub spec fn are_apart(a: [Square], b: [Square]) -> Bool {
  every square in a { not b.has(square) }
}

pub fn overlap(a: [Square], b: [Square]) -> Bool {
  claim result == not are_apart(a, b)

  a.any(square => b.has(square))
}

// No two pieces are stored on the same square, and no piece is in two places.
pub type Layout { pub readonly pieces: List<Piece> }
  claim every i, a in @pieces {
    every j, b in @pieces {
      i == j or (a.kind() != b.kind() and are_apart(a.stored, b.stored))
    }
  }
  // The pieces are in the order of their kinds, so a layout keeps no trace of how it came about.
  claim every i, a in @pieces {
    every j, b in @pieces { i >= j or Int(a.kind()) < Int(b.kind()) }
  }

// A day and its words are worked out from a layout, so the same floor always gives the same ones.
pub proof fn same_floor_is_same_layout(a: Layout, b: Layout) {
  require every piece in a.pieces { b.pieces.has(piece) }
  require every piece in b.pieces { a.pieces.has(piece) }
  claim a == b
}

pub fn Layout.new() -> Layout { Layout { pieces: [] } }

// Any placement that breaks a rule is left out.
pub fn Layout.of(placements: [Placement]) -> Layout {
  claim never panics

  var layout = Layout()
  for placement in placements {
    if Piece.at(placement) is some(piece) { _ = layout.put(piece) }
  }

  layout
}

pub fn Layout.placements(self) -> List<Placement> { @pieces.map(piece => piece.placement) }

pub fn Layout.find(self, kind: Kind) -> read Piece? {
  @pieces.first_where(piece => piece.kind() == kind)
}

// The other piece that's stored on any of these squares.
pub fn Layout.in_the_way(self, kind: Kind, squares: [Square]) -> Kind? {
  claim (result is none)
    == every other in @pieces { other.kind() == kind or are_apart(other.stored, squares) }

  for other in @pieces {
    if other.kind() != kind and overlap(other.stored, squares) { return other.kind() }
  }

  none
}

// Adds a piece or moves it. Returns false if another is stored there.
pub fn Layout.put(edit self, piece: Piece) -> Bool {
  claim result == ((old self).in_the_way(piece.kind(), piece.stored) is none)
  claim if result { @pieces.has(piece) } else { identical(self, old self) }
  claim every other in old @pieces { other.kind() == piece.kind() or @pieces.has(other) }
  claim every other in @pieces { other == piece or (old @pieces).has(other) }

  if @in_the_way(piece.kind(), piece.stored) is not none { return false }
  @remove(piece.kind())
  index = @pieces.find_where(other => Int(other.kind()) > Int(piece.kind())) else @pieces.size
  @pieces.insert(index, piece)
  true
}

pub fn Layout.remove(edit self, kind: Kind) {
  claim every piece in @pieces { piece.kind() != kind and (old @pieces).has(piece) }
  claim every piece in old @pieces { piece.kind() == kind or @pieces.has(piece) }

  if @pieces.find_where(piece => piece.kind() == kind) is some(index) { _ = @pieces.remove(index) }
}

// The layout as it would be with the piece added or moved. It's none if another is stored there.
pub fn Layout.with_piece(self, piece: Piece) -> Layout? {
  claim (result is none) == (@in_the_way(piece.kind(), piece.stored) is not none)
  claim if result is some(changed) {
    every other: Piece {
      changed.pieces.has(other)
        == (other == piece or (other.kind() != piece.kind() and @pieces.has(other)))
    }
  }

  var changed = copy self
  if changed.put(piece) { changed } else { none }
}

pub fn Layout.without(self, kind: Kind) -> Layout {
  claim every piece: Piece {
    result.pieces.has(piece) == (piece.kind() != kind and @pieces.has(piece))
  }

  var changed = copy self
  changed.remove(kind)
  changed
}
