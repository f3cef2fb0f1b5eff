import ./chapters { Chapter, laid_out }

fn spot(piece: Piece?) -> (Square, Facing)? {
  piece.map(it => (it.placement.anchor, it.placement.facing))
}

test "a new piece turns away from the walls, and from furniture if it can" {
  expect spot(put_down(Layout(), :futon, 19)) == (19, :left)
  expect spot(put_down(laid_out([(:tub, 18, :back)]), :futon, 19)) == (19, :back)
}

test "a piece that's moved keeps its facing, even toward furniture" {
  layout = laid_out([(:tub, 18, :back), (:futon, 9, :left)])
  expect spot(put_down(layout, :futon, 19)) == (19, :left)
}

test "nothing is put on the doormat, on other furniture or where it can't open at all" {
  layout = laid_out([(:tub, 18, :back)])
  expect put_down(layout, :futon, floor.door) is none
  expect put_down(layout, :futon, 18) is none
  expect put_down(layout, :mattress, 12) is none
}

test "turning skips the facings that a wall rules out" {
  expect spot(turn(Layout(), Placement { kind: :futon, anchor: 0, facing: :front })) == (0, :right)
  expect turn(Layout(), Placement { kind: :mattress, anchor: 5, facing: :right }) is none
}

test "sliding jumps the doormat and other furniture, and stops at a wall" {
  layout = laid_out([(:futon, 1, :front), (:tub, 3, :front)])
  placement = layout.pieces[0].placement
  expect spot(slide(layout, placement, :right)) == (4, :front)
  expect slide(layout, placement, :back) is none
}

test "hints lead from any layout to the solution" (chapter: Chapter, spots: [Placement]) {
  var layout = Layout.of(spots.filter(spot => chapter.furniture().has(spot.kind)))
  for _ in chapter.furniture() { _ = take_hint(edit layout, chapter.hints()) }
  expect take_hint(edit layout, chapter.hints()) is none
  expect layout.pieces.size == chapter.furniture().size and layout == chapter.solution()
}

fn hints_from_nothing(chapter: Chapter) -> List<Kind> {
  var layout = Layout(), moved = List<Kind>()
  while take_hint(edit layout, chapter.hints()) is some(kind) { moved.push(kind) }
  moved
}

test hints_from_nothing {
  :bo   => [:futon, :kitchen, :tub, :mattress, :table]
  :cleo => [:wall_bed, :mattress, :table, :futon, :kitchen, :tub]
  :dev  => [:wall_bed, :mattress, :table, :futon, :piano, :kitchen, :tub]
  :elif => [:wall_bed, :mattress, :table, :futon, :piano, :kitchen, :tub]
}
