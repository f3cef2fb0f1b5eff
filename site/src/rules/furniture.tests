fn piece(kind: Kind, anchor: Square, facing: Facing) -> Piece? {
  Piece.at(Placement { kind, anchor, facing })
}

test "the mattress springs one square further than it ends up" {
  mattress = piece(:mattress, 0, :front) else panic("it fits")
  expect mattress.stored == [0]
  expect mattress.working == [0, 5, 10]
  expect mattress.sweep == [0, 5, 10, 15]
  expect mattress.seats == [5]
}

test "a piece is turned, and never mirrored" {
  expect piece(:kitchen, 12, :front)?.working == [12, 13, 17]
  expect piece(:kitchen, 12, :left)?.working == [12, 17, 11]
  expect piece(:kitchen, 12, :back)?.working == [12, 11, 7]
  expect piece(:kitchen, 12, :right)?.working == [12, 7, 13]
}

test "nothing unfolds through a wall or over the doormat" {
  expect piece(:mattress, 5, :front) is none
  expect piece(:futon, 4, :right) is none
  expect piece(:futon, 1, :right) is none
  expect piece(:futon, door, :front) is none
}

test "every kind is larger when it's working, and has a seat" (kind: Kind) {
  fitted = piece(kind, 16, :back) else panic("it fits")
  expect fitted.working.size > fitted.stored.size > 0
  expect not fitted.seats.is_empty()
}
