import ./floor { a1, a3, b3, e3 }
import ./furniture { Facing, placed }

// `Layout.of` leaves out a piece that doesn't fit, which would quietly change what a test is about.
pub fn laid_out(spots: [(Kind, Square, Facing)]) -> Layout {
  layout = Layout.of(placed(spots))
  expect layout.pieces.size == spots.size
  layout
}

fn at(kind: Kind, anchor: Square, facing: Facing) -> Placement {
  Placement { kind, anchor, facing }
}

test "two pieces may unfold over the same square, but not be stored on one" {
  layout = Layout.of([at(:futon, a1, :front), at(:tub, a3, :back), at(:kitchen, a1, :right)])
  expect layout.placements() == [at(:futon, a1, :front), at(:tub, a3, :back)]
}

test "a piece that's put down again moves, even onto a square of its own" {
  layout = Layout.of([at(:wall_bed, a3, :front), at(:wall_bed, b3, :front)])
  expect layout.placements() == [at(:wall_bed, b3, :front)]
}

test "removing a piece leaves the others" {
  var layout = Layout.of([at(:futon, a1, :front), at(:tub, a3, :back)])
  layout.remove(:futon)
  layout.remove(:piano)
  expect layout.placements() == [at(:tub, a3, :back)]
}

test "a layout comes back from its placements, which are what's saved" (spots: [Placement; 12]) {
  layout = Layout.of(spots)
  expect Layout.of(layout.placements()) == layout
}

test "the pieces are kept in one order, whatever order they were saved in" {
  layout = Layout.of([at(:piano, e3, :front), at(:futon, a1, :front), at(:tub, a3, :back)])
  expect layout.pieces.map(piece => piece.kind()) == [:futon, :tub, :piano]
}
