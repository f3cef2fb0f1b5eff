// Lists the moves that Suggest weighs, each as the layout that it leads to.
import ../day/plans
import ../rules/floor
import ../rules/furniture { Facing, Piece, Placement }
import ../rules/layout { Layout }
import ./moves {
  has_moved, is_elsewhere, is_move_of_one, is_move_of_two, is_new_place, leaves_all_usable,
}

// They're in the order that ties go: moves of one piece first, and then by the piece, its square
// and its facing.
pub fn to_weigh(layout: Layout) -> List<Layout> {
  moves_of_one(layout) + usable_moves_of_two(layout)
}

fn moves_of_one(layout: Layout) -> List<Layout> {
  claim every after in result { is_move_of_one(layout, after) }
  claim every after: Layout {
    if is_move_of_one(layout, after) { result.has(after) }
  }

  with_each(layout, new_places(layout))
}

// A move is usable if it leaves every piece usable. Each is found once, from the new place of
// whichever of its pieces is the earlier kind.
fn usable_moves_of_two(layout: Layout) -> List<Layout> {
  claim every after in result { is_move_of_two(layout, after) and leaves_all_usable(after) }
  claim every after: Layout {
    if is_move_of_two(layout, after) and leaves_all_usable(after) { result.has(after) }
  }

  var moves = List<Layout>()
  places = new_places(layout)
  for at, first in places {
    invariant every i in 0..at {
      every after: Layout {
        if is_led_by(layout, after, places[i]) { moves.has(after) }
      }
    }

    moves.append(moves_led_by(layout, first))
  }

  moves
}

// A usable move of two in which one piece goes to the place `first`, and a later kind moves too.
spec fn is_led_by(before: Layout, after: Layout, first: Piece) -> Bool {
  any second in before.pieces {
    Int(first.kind()) < Int(second.kind()) and is_move_along_with(before, after, first, second)
  }
}

fn moves_led_by(layout: Layout, first: Piece) -> List<Layout> {
  claim every after in result { is_led_by(layout, after, first) }
  claim every after: Layout {
    if is_led_by(layout, after, first) { result.has(after) }
  }

  var moves = List<Layout>()
  for second in layout.pieces {
    if Int(first.kind()) < Int(second.kind()) {
      moves.append(moves_along_with(layout, first, second))
    }
  }

  moves
}

// A usable move of two in which one piece goes to the place `first`, and `second` goes from where
// it is now to anywhere else.
spec fn is_move_along_with(before: Layout, after: Layout, first: Piece, second: Piece) -> Bool {
  leaves_all_usable(after) and any moved: Piece {
    is_elsewhere(second, moved) and has_moved(before, after, first, moved)
  }
}

// The second piece is lifted before the first is put down, so they can take each other's squares.
fn moves_along_with(layout: Layout, first: Piece, second: Piece) -> List<Layout> {
  proved require first.kind() != second.kind()
  claim every after in result { is_move_along_with(layout, after, first, second) }
  claim every after: Layout {
    if is_move_along_with(layout, after, first, second) { result.has(after) }
  }

  halfway = layout.without(second.kind()).with_piece(first) else return []
  prove every after: Layout {
    every moved: Piece {
      if moved.kind() == second.kind() {
        has_moved(layout, after, first, moved) == has_moved(halfway, after, moved, moved)
      }
    }
  }

  with_each(halfway, other_places(second)).filter(is_all_usable)
}

// The layout with each of these in turn, apart from those that another piece is stored under.
fn with_each(before: Layout, places: [Piece]) -> List<Layout> {
  claim every after in result {
    any moved in places { has_moved(before, after, moved, moved) }
  }

  claim every moved in places {
    every after: Layout {
      if has_moved(before, after, moved, moved) { result.has(after) }
    }
  }

  var layouts = List<Layout>()
  for at, moved in places {
    invariant every i in 0..at {
      every after: Layout {
        if has_moved(before, after, places[i], places[i]) { layouts.has(after) }
      }
    }

    changed = before.with_piece(moved) else continue
    prove every after: Layout {
      if has_moved(before, after, moved, moved) { after == changed }
    } by {
      layout.same_floor_is_same_layout(after, changed)
    }

    layouts.push(changed)
  }

  layouts
}

fn new_places(layout: Layout) -> List<Piece> {
  claim every moved: Piece { result.has(moved) == is_new_place(layout, moved) }

  layout.pieces.flat_map(piece => other_places(piece))
}

fn is_all_usable(layout: Layout) -> Bool {
  claim result == leaves_all_usable(layout)

  // Most moves leave some piece no room to open, which is far quicker to see than a missing path.
  layout.pieces.all(piece => layout.in_the_way(piece.kind(), piece.sweep) is none)
    and layout.pieces.all(piece => plans.fault_of(layout, piece.kind()) is none)
}

// Every other way to place a piece within the walls. On each square, its present facing is first.
fn other_places(piece: Piece) -> List<Piece> {
  claim every moved: Piece { result.has(moved) == is_elsewhere(piece, moved) }

  present = piece.placement
  facings = [present.facing] + Facing.all.filter(facing => facing != present.facing)
  var placements = List<Placement>()
  for anchor in 0..floor.square_count {
    invariant every it: Placement {
      placements.has(it) == (it.kind == present.kind and it.anchor < anchor)
    }

    placements.append(facings.map(facing => Placement { kind: present.kind, anchor, facing }))
  }

  placements.filter_map(placement => Piece.at(placement)).filter(moved => moved != piece)
}
