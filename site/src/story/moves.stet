// What a move is, for the claims about Suggest. None of this runs, and it has to stay apart from
// the search that it judges.
import ../day/usable { is_usable }
import ../rules/furniture { Piece }
import ../rules/layout { Layout }

// It's a new place within the walls, for a piece that's in the room.
pub spec fn is_new_place(layout: Layout, moved: Piece) -> Bool {
  any piece in layout.pieces { is_elsewhere(piece, moved) }
}

pub spec fn is_elsewhere(piece: Piece, moved: Piece) -> Bool {
  moved.kind() == piece.kind() and moved != piece and Piece.at(moved.placement) == moved
}

// These two, which may be one and the same, are in their places, and the rest are where they were.
pub spec fn has_moved(before: Layout, after: Layout, first: Piece, second: Piece) -> Bool {
  every piece: Piece {
    after.pieces.has(piece)
      == (piece == first
        or piece == second
        or (before.pieces.has(piece)
          and piece.kind() != first.kind()
          and piece.kind() != second.kind()))
  }
}

pub spec fn is_move_of_one(before: Layout, after: Layout) -> Bool {
  any moved: Piece {
    is_new_place(before, moved) and has_moved(before, after, moved, moved)
  }
}

pub spec fn is_move_of_two(before: Layout, after: Layout) -> Bool {
  any first: Piece {
    any second: Piece {
      Int(first.kind()) < Int(second.kind())
        and is_new_place(before, first)
        and is_new_place(before, second)
        and has_moved(before, after, first, second)
    }
  }
}

pub spec fn leaves_all_usable(layout: Layout) -> Bool {
  every piece in layout.pieces { is_usable(layout.pieces, piece.kind()) }
}

// Suggest weighs every move of one piece, but only those of two that leave every piece usable.
pub spec fn is_weighed(before: Layout, after: Layout) -> Bool {
  is_move_of_one(before, after) or (is_move_of_two(before, after) and leaves_all_usable(after))
}

pub spec fn keeps_every_piece(before: Layout, after: Layout) -> Bool {
  every piece in before.pieces {
    any kept in after.pieces { kept.kind() == piece.kind() }
  }
}

pub proof fn no_move_loses_a_piece(before: Layout, after: Layout) {
  claim if is_weighed(before, after) { keeps_every_piece(before, after) }
}
