// The search for the best move of one or two pieces.
import ../day/plans
import ../day/usable { is_usable }
import ../rules/arrangement { Arrangement }
import ../rules/floor
import ../rules/furniture { Facing, Piece, Placement }
import ../rules/layout { Layout }
import ./chapters { Chapter }
import ./tally { Tally, measure }

// The layout after a move, and its figures.
pub data Offer { layout: Layout, tally: Tally }

// It's a new place within the walls, for a piece that's in the room.
spec fn is_new_place(layout: Layout, moved: Piece) -> Bool {
  any piece in layout.pieces { is_elsewhere(piece, moved) }
}

spec fn is_elsewhere(piece: Piece, moved: Piece) -> Bool {
  moved.kind() == piece.kind() and moved != piece and Piece.at(moved.placement) == moved
}

// These two, which may be one and the same, are in their places, and the rest are where they were.
spec fn has_moved(before: Layout, after: Layout, first: Piece, second: Piece) -> Bool {
  every piece: Piece {
    after.pieces.has(piece)
      == (piece == first
        or piece == second
        or (before.pieces.has(piece)
          and piece.kind() != first.kind()
          and piece.kind() != second.kind()))
  }
}

spec fn is_single_move(before: Layout, after: Layout) -> Bool {
  any moved: Piece {
    is_new_place(before, moved) and has_moved(before, after, moved, moved)
  }
}

// Of the moves of two pieces, these are the ones that Suggest weighs.
spec fn is_double_move(before: Layout, after: Layout) -> Bool {
  leaves_all_usable(after) and is_move_of_two(before, after)
}

spec fn is_move_of_two(before: Layout, after: Layout) -> Bool {
  any first: Piece {
    any second: Piece {
      Int(first.kind()) < Int(second.kind())
        and is_new_place(before, first)
        and is_new_place(before, second)
        and has_moved(before, after, first, second)
    }
  }
}

spec fn keeps_every_piece(before: Layout, after: Layout) -> Bool {
  every piece in before.pieces {
    any kept in after.pieces { kept.kind() == piece.kind() }
  }
}

proof fn no_move_loses_a_piece(before: Layout, after: Layout) {
  claim if is_single_move(before, after) or is_double_move(before, after) {
    keeps_every_piece(before, after)
  }
}

spec fn leaves_all_usable(layout: Layout) -> Bool {
  every piece in layout.pieces { is_usable(layout.pieces, piece.kind()) }
}

// It's none if no move that it weighs does better than the layout as it is.
pub fn best_move(chapter: Chapter, now: Arrangement) -> Offer? {
  spec layout = now.layout

  // The offer is a move that Suggest should weigh, its figures are its own, and they beat now's.
  claim if result is some(offer) {
    (is_single_move(layout, offer.layout) or is_double_move(layout, offer.layout))
      and now.allows(offer.layout)
      and offer.tally == measure(chapter, offer.layout)
      and offer.tally.beats(measure(chapter, layout))
  }

  // No such move beats the offer, or if there's none, the layout as it is.
  claim every after: Layout {
    if (is_single_move(layout, after) or is_double_move(layout, after)) and now.allows(after) {
      not measure(chapter, after).beats(result?.tally else measure(chapter, layout))
    }
  }

  // Taking an offer never sends a piece to the hall, or leaves fewer that can be used.
  claim if result is some(offer) {
    offer.tally.usable >= measure(chapter, layout).usable
      and keeps_every_piece(layout, offer.layout)
  }

  prove every after: Layout {
    if is_single_move(layout, after) or is_double_move(layout, after) {
      keeps_every_piece(layout, after)
    }
  } by {
    no_move_loses_a_piece(layout, after)
  }

  moves = single_moves(now.layout) + double_moves(now.layout)
  best_of(chapter, moves.filter(after => now.allows(after)), measure(chapter, now.layout))
}

// What Suggest can say when it has no offer.
pub type DeadEnd = nothing_better | nothing_mends

pub fn dead_end(chapter: Chapter, now: Arrangement) -> DeadEnd {
  spec layout = now.layout

  // What's said is true of every move of unlocked pieces, whether or not it was weighed.
  claim if best_move(chapter, now) is none and is_furnished_by(chapter, layout) {
    every after: Layout {
      if now.allows(after) { is_true_of(result, chapter, layout, after) }
    }
  }

  claim (result == :nothing_better)
    == every kind in chapter.furniture() { is_usable(layout.pieces, kind) }

  prove every after: Layout {
    if is_furnished_by(chapter, layout) and is_move_of_two(layout, after) {
      is_furnished_by(chapter, after)
    }
  }

  // A move of two that was skipped leaves some piece unusable.
  prove every after: Layout {
    if is_furnished_by(chapter, after) and not leaves_all_usable(after) {
      any kind in chapter.furniture() { not is_usable(after.pieces, kind) }
    }
  }

  tally = measure(chapter, now.layout)
  if tally.usable == tally.pieces { :nothing_better } else { :nothing_mends }
}

spec fn is_furnished_by(chapter: Chapter, layout: Layout) -> Bool {
  every piece in layout.pieces { chapter.furniture().has(piece.kind()) }
}

spec fn is_true_of(said: DeadEnd, chapter: Chapter, before: Layout, after: Layout) -> Bool {
  tally = measure(chapter, after)
  is_better = tally.beats(measure(chapter, before))
  match said {
    // No move of one or two pieces does better.
    :nothing_better =>
      not (is_better and (is_single_move(before, after) or is_move_of_two(before, after)))
    // No move of one does better, and no move of two makes every piece usable.
    :nothing_mends => not (is_better and is_single_move(before, after))
      and not (tally.usable == tally.pieces and is_move_of_two(before, after))
  }
}

// A tie goes to the earlier layout.
fn best_of(chapter: Chapter, layouts: [Layout], now: Tally) -> Offer? {
  claim if result is some(offer) {
    layouts.has(offer.layout)
      and offer.tally == measure(chapter, offer.layout)
      and offer.tally.beats(now)
  }

  claim every layout in layouts { not measure(chapter, layout).beats(result?.tally else now) }

  var best: Offer? = none
  for layout in layouts {
    tally = measure(chapter, layout)
    if tally.beats(best?.tally else now) { best = Offer { layout, tally } }
  }

  best
}

// Moves are listed in the order that ties go: by the piece, then its square, then its facing.
fn single_moves(layout: Layout) -> List<Layout> {
  claim every after in result { is_single_move(layout, after) }
  claim every after: Layout {
    if is_single_move(layout, after) { result.has(after) }
  }

  with_each(layout, new_places(layout))
}

// Only those that leave every piece usable.
fn double_moves(layout: Layout) -> List<Layout> {
  claim every after in result { is_double_move(layout, after) }
  claim every after: Layout {
    if is_double_move(layout, after) { result.has(after) }
  }

  var moves = List<Layout>()
  places = new_places(layout)
  for at, first in places {
    invariant every i in 0..at {
      every after: Layout {
        if is_led_by(layout, after, places[i]) { moves.has(after) }
      }
    }

    moves.append(moves_led_by(layout, first))
  }

  moves
}

fn moves_led_by(layout: Layout, first: Piece) -> List<Layout> {
  claim every after in result { is_led_by(layout, after, first) }
  claim every after: Layout {
    if is_led_by(layout, after, first) { result.has(after) }
  }

  var moves = List<Layout>()
  for second in layout.pieces {
    if Int(first.kind()) < Int(second.kind()) {
      moves.append(moves_along_with(layout, first, second))
    }
  }

  moves
}

spec fn is_led_by(before: Layout, after: Layout, first: Piece) -> Bool {
  any second in before.pieces {
    Int(first.kind()) < Int(second.kind()) and is_move_along_with(before, after, first, second)
  }
}

// The second piece is lifted before the first is put down, so they can take each other's squares.
fn moves_along_with(layout: Layout, first: Piece, second: Piece) -> List<Layout> {
  proved require first.kind() != second.kind()
  claim every after in result { is_move_along_with(layout, after, first, second) }
  claim every after: Layout {
    if is_move_along_with(layout, after, first, second) { result.has(after) }
  }

  halfway = layout.without(second.kind()).with_piece(first) else return []
  prove every after: Layout {
    every moved: Piece {
      if moved.kind() == second.kind() {
        has_moved(layout, after, first, moved) == has_moved(halfway, after, moved, moved)
      }
    }
  }

  with_each(halfway, other_places(second)).filter(is_all_usable)
}

// The layout with each of these in turn, apart from those that another piece is stored under.
fn with_each(before: Layout, places: [Piece]) -> List<Layout> {
  claim every after in result {
    any moved in places { has_moved(before, after, moved, moved) }
  }

  claim every moved in places {
    every after: Layout {
      if has_moved(before, after, moved, moved) { result.has(after) }
    }
  }

  var layouts = List<Layout>()
  for at, moved in places {
    invariant every i in 0..at {
      every after: Layout {
        if has_moved(before, after, places[i], places[i]) { layouts.has(after) }
      }
    }

    changed = before.with_piece(moved) else continue
    prove every after: Layout {
      if has_moved(before, after, moved, moved) { after == changed }
    } by {
      layout.same_floor_is_same_layout(after, changed)
    }

    layouts.push(changed)
  }

  layouts
}

fn new_places(layout: Layout) -> List<Piece> {
  claim every moved: Piece { result.has(moved) == is_new_place(layout, moved) }

  layout.pieces.flat_map(piece => other_places(piece))
}

spec fn is_move_along_with(before: Layout, after: Layout, first: Piece, second: Piece) -> Bool {
  leaves_all_usable(after) and any moved: Piece {
    is_elsewhere(second, moved) and has_moved(before, after, first, moved)
  }
}

fn is_all_usable(layout: Layout) -> Bool {
  claim result == leaves_all_usable(layout)

  // Most moves leave some piece no room to open, which is far quicker to see than a missing path.
  layout.pieces.all(piece => layout.in_the_way(piece.kind(), piece.sweep) is none)
    and layout.pieces.all(piece => plans.fault_of(layout, piece.kind()) is none)
}

// Every other way to place a piece within the walls. On each square, its present facing is first.
fn other_places(piece: Piece) -> List<Piece> {
  claim every moved: Piece { result.has(moved) == is_elsewhere(piece, moved) }

  present = piece.placement
  facings = [present.facing] + Facing.all.filter(facing => facing != present.facing)
  var placements = List<Placement>()
  for anchor in 0..floor.square_count {
    invariant every it: Placement {
      placements.has(it) == (it.kind == present.kind and it.anchor < anchor)
    }

    placements.append(facings.map(facing => Placement { kind: present.kind, anchor, facing }))
  }

  placements.filter_map(placement => Piece.at(placement)).filter(moved => moved != piece)
}

// The pieces that an offer moves, as they'd then be.
pub fn Offer.moved_from(self, before: Layout) -> List<Piece> {
  @layout.pieces.filter(piece => not before.pieces.has(piece))
}
