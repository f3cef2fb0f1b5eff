// The search for the best move of one or two pieces.
import ../day/plans
import ../rules/floor
import ../rules/furniture { Facing, Piece, Placement }
import ../rules/layout { Layout }
import ./chapters { Chapter }
import ./tally { Tally, measure }

// The layout after a move, and its figures.
pub data Offer { layout: Layout, tally: Tally }

// It's none if no move does better than the layout as it is.
pub fn best_move(chapter: Chapter, layout: Layout) -> Offer? {
  best_of(chapter, single_moves(layout) + double_moves(layout), measure(chapter, layout))
}

// A tie goes to the earlier layout.
fn best_of(chapter: Chapter, layouts: [Layout], now: Tally) -> Offer? {
  var best: Offer? = none
  for layout in layouts {
    tally = measure(chapter, layout)
    if tally.beats(best?.tally else now) { best = Offer { layout, tally } }
  }

  best
}

// Moves are listed in the order that ties go: by the piece, then its square, then its facing.
fn single_moves(layout: Layout) -> List<Layout> {
  var moves = List<Layout>()
  for piece in layout.pieces {
    for moved in other_places(piece) {
      if layout.with_piece(moved) is some(changed) { moves.push(changed) }
    }
  }

  moves
}

// Only those that leave every piece usable.
fn double_moves(layout: Layout) -> List<Layout> {
  var moves = List<Layout>()
  for at, first in layout.pieces {
    for moved in other_places(first) {
      for second in layout.pieces[at + 1..] {
        moves.append(moves_along_with(layout, moved, second))
      }
    }
  }

  moves
}

// The second piece is lifted before the first is put down, so they can take each other's squares.
fn moves_along_with(layout: Layout, first: Piece, second: Piece) -> List<Layout> {
  var moves = List<Layout>()
  halfway = layout.without(second.kind()).with_piece(first) else return moves
  for moved in other_places(second) {
    changed = halfway.with_piece(moved) else continue
    if is_all_usable(changed) { moves.push(changed) }
  }

  moves
}

fn is_all_usable(layout: Layout) -> Bool {
  // Most moves leave some piece no room to open, which is far quicker to see than a missing path.
  layout.pieces.all(piece => layout.in_the_way(piece.kind(), piece.sweep) is none)
    and layout.pieces.all(piece => plans.fault_of(layout, piece.kind()) is none)
}

// Every other way to place a piece within the walls. On each square, its present facing is first.
fn other_places(piece: Piece) -> List<Piece> {
  present = piece.placement
  facings = [present.facing] + Facing.all.filter(facing => facing != present.facing)
  var places = List<Piece>()
  for anchor in 0..floor.square_count {
    for facing in facings {
      placement = Placement { kind: present.kind, anchor, facing }
      if placement != present and Piece.at(placement) is some(moved) { places.push(moved) }
    }
  }

  places
}

// The pieces that an offer moves, as they'd then be.
pub fn Offer.moved_from(self, before: Layout) -> List<Piece> {
  @layout.pieces.filter(piece => not before.pieces.has(piece))
}
