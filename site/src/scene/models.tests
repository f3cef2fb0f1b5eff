import ../rules/floor
import ../rules/furniture { Facing, Piece }

fn expect_within(placement: Placement, squares: [floor.Square], motion: Motion) {
  for solid in build(placement.kind, motion) {
    for corner in solid.corners() {
      spot = in_room(placement, corner)
      expect squares.any(square => {
        offset = spot.minus(center_of(square))
        offset.x.abs() <= 0.501 and offset.y.abs() <= 0.501
      })
    }
  }
}

fn fitted(kind: Kind, facing: Facing) -> Piece {
  List.filled_by(20, anchor => Piece.at(Placement { kind, anchor, facing })).filter_map(it => it)[0]
}

test "no piece is ever drawn outside the squares that it holds" (kind: Kind, facing: Facing) {
  piece = fitted(kind, facing)
  expect_within(piece.placement, piece.stored, Motion { openness: 0.0 })
  for step in 0..=40 {
    openness = F64(step) / 40.0
    expect_within(piece.placement, piece.sweep, Motion { openness, is_opening: true })
    expect_within(piece.placement, piece.working, Motion { openness })
  }
}

test "the mattress really does spring over its fourth square" {
  reach = build(:mattress, Motion { openness: 0.42, is_opening: true }).map(it => it.center().y)
  expect reach.any(y => y > 3.0)
}
