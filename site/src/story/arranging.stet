// Where a piece ends up when the player puts it down, turns it, slides it or asks for a hint.
import ../rules/arrangement { Arrangement }
import ../rules/floor { Square, column_of, row_of, square_at }
import ../rules/furniture { Facing, Kind, Piece, Placement }
import ../rules/layout { Layout, are_apart, overlap }

// It's none unless the piece can be stored there, and would unfold within the walls.
fn fitted(layout: Layout, placement: Placement) -> Piece? {
  piece = try Piece.at(placement)
  if layout.in_the_way(placement.kind, piece.stored) is none { piece } else { none }
}

// A piece keeps its facing if it can. Otherwise it turns, by choice to where it has room to open.
pub fn put_down(layout: Layout, kind: Kind, anchor: Square) -> Piece? {
  if layout.find(kind) is some(piece)
      and fitted(layout, Placement { ..piece.placement, anchor }) is some(moved) {
    return moved
  }

  Facing.all
    .filter_map(facing => fitted(layout, Placement { kind, anchor, facing }))
    .min_by(piece => layout.in_the_way(kind, piece.sweep) is not none)
}

// The next facing clockwise that fits.
pub fn turn(layout: Layout, placement: Placement) -> Piece? {
  for turns in 1..4 {
    turned = Placement { ..placement, facing: placement.facing.turned(turns) }
    if fitted(layout, turned) is some(piece) { return piece }
  }

  none
}

// The next square that fits in one direction, jumping over any that don't.
pub fn slide(layout: Layout, placement: Placement, way: Facing) -> Piece? {
  var anchor = placement.anchor
  loop {
    anchor = try square_at(column_of(anchor) + way.dx, row_of(anchor) + way.dy)
    if put_down(layout, placement.kind, anchor) is some(piece) { return piece }
  }
}

// Somewhere to start from, for a piece that's brought in by the keyboard.
pub fn anywhere(layout: Layout, kind: Kind) -> Piece? {
  for anchor in 0..floor.square_count {
    if put_down(layout, kind, anchor) is some(piece) { return piece }
  }

  none
}

// The piece that a hint moves, and the layout afterward.
pub data Hint { kind: Kind, layout: Layout }

// The piece isn't there yet, it isn't locked, and no locked piece is stored in its place.
fn can_follow(now: Arrangement, hinted: Piece) -> Bool {
  not now.layout.pieces.has(hinted)
    and not now.is_locked(hinted.kind())
    and not now.layout.pieces.any(
      other => now.is_locked(other.kind()) and overlap(other.stored, hinted.stored)
    )
}

// Follows the first hint that can be followed, and sends back to the hall whatever is stored there.
// It's none if the layout is already the solution, or if locks rule out every hint that's left.
pub fn next_hint(now: Arrangement, hints: [Placement]) -> Hint? {
  claim never panics
  claim if result is some(hint) { now.allows(hint.layout) and hint.layout != now.layout }
  claim (result is none) == every hint in hints {
    if Piece.at(hint) is some(piece) {
      now.layout.pieces.has(piece) or any other in now.layout.pieces {
        now.is_locked(other.kind())
          and (other.kind() == hint.kind or not are_apart(other.stored, piece.stored))
      }
    }
  }

  piece = try hints.filter_map(hint => Piece.at(hint)).first_where(piece => can_follow(now, piece))
  var layout = copy now.layout
  pieces = now.layout.pieces
  for at, other in pieces {
    invariant every left in layout.pieces {
      are_apart(left.stored, piece.stored) or pieces[at..].has(left)
    }

    if overlap(other.stored, piece.stored) { layout.remove(other.kind()) }
  }

  if not layout.put(piece) { panic("its squares have just been cleared") }
  Hint { kind: piece.kind(), layout }
}

// The locked pieces that aren't as the hints have them. That takes in any that's stored in another
// piece's place.
pub fn locked_against(now: Arrangement, hints: [Placement]) -> List<Kind> {
  now.layout.pieces
    .filter(piece => now.is_locked(piece.kind()) and not hints.has(piece.placement))
    .map(piece => piece.kind())
}
