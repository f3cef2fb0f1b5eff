import ./furniture { Facing, placed }

// `Layout.of` leaves out a piece that doesn't fit, which would quietly change what a test is about.
pub fn laid_out(spots: [(Kind, Square, Facing)]) -> Layout {
  layout = Layout.of(placed(spots))
  expect layout.pieces.size == spots.size
  layout
}

fn at(kind: Kind, anchor: Square, facing: Facing) -> Placement {
  Placement { kind, anchor, facing }
}

test "two pieces may unfold over the same square, but not be stored on one" {
  layout = Layout.of([at(:futon, 0, :front), at(:tub, 10, :back), at(:kitchen, 0, :right)])
  expect layout.placements() == [at(:futon, 0, :front), at(:tub, 10, :back)]
}

test "a piece that's put down again moves, even onto a square of its own" {
  layout = Layout.of([at(:wall_bed, 10, :front), at(:wall_bed, 11, :front)])
  expect layout.placements() == [at(:wall_bed, 11, :front)]
}

test "removing a piece leaves the others" {
  var layout = Layout.of([at(:futon, 0, :front), at(:tub, 10, :back)])
  layout.remove(:futon)
  layout.remove(:piano)
  expect layout.placements() == [at(:tub, 10, :back)]
}

test "a layout comes back from its placements, which are what's saved" (spots: [Placement; 12]) {
  layout = Layout.of(spots)
  expect Layout.of(layout.placements()) == layout
}

test "the pieces are kept in one order, whatever order they were saved in" {
  layout = Layout.of([at(:piano, 14, :front), at(:futon, 0, :front), at(:tub, 10, :back)])
  expect layout.pieces.map(piece => piece.kind()) == [:futon, :tub, :piano]
}
