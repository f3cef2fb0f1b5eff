import ../rules/floor { a1, a2, a4, b1, c3, d1, d4, e1, e2, e4 }
import ../rules/layout { laid_out }
import ./chapters { Chapter }

fn spot(piece: Piece?) -> (Square, Facing)? {
  piece.map(it => (it.placement.anchor, it.placement.facing))
}

test "a new piece turns away from the walls, and from furniture if it can" {
  expect spot(put_down(Layout(), :futon, e4)) == (e4, :left)
  expect spot(put_down(laid_out([(:tub, d4, :back)]), :futon, e4)) == (e4, :back)
}

test "a piece that's moved keeps its facing, even toward furniture" {
  layout = laid_out([(:tub, d4, :back), (:futon, e2, :left)])
  expect spot(put_down(layout, :futon, e4)) == (e4, :left)
}

test "nothing is put on the doormat, on other furniture or where it can't open at all" {
  layout = laid_out([(:tub, d4, :back)])
  expect put_down(layout, :futon, floor.door) is none
  expect put_down(layout, :futon, d4) is none
  expect put_down(layout, :mattress, c3) is none
}

test "turning skips the facings that a wall rules out" {
  expect spot(turn(Layout(), Placement { kind: :futon, anchor: a1, facing: :front }))
    == (a1, :right)
  expect turn(Layout(), Placement { kind: :mattress, anchor: a2, facing: :right }) is none
}

test "sliding jumps the doormat and other furniture, and stops at a wall" {
  layout = laid_out([(:futon, b1, :front), (:tub, d1, :front)])
  placement = layout.pieces[0].placement
  expect spot(slide(layout, placement, :right)) == (e1, :front)
  expect slide(layout, placement, :back) is none
}

// Takes hints until there are no more, and returns the pieces that they moved.
fn follow_hints(chapter: Chapter, edit now: Arrangement) -> List<Kind> {
  var moved = List<Kind>()
  while next_hint(now, chapter.hints()) is some(hint) {
    moved.push(hint.kind)
    expect moved.size <= chapter.furniture().size
    now = now.with_layout(hint.layout) else panic("the hint moved a locked piece")
  }

  moved
}

test "hints lead from any layout to the solution" (chapter: Chapter, spots: [Placement]) {
  var now = Arrangement(Layout.of(spots.filter(spot => chapter.furniture().has(spot.kind))))
  _ = follow_hints(chapter, edit now)
  expect now.layout.pieces.size == chapter.furniture().size and now.layout == chapter.solution()
}

fn hints_from_nothing(chapter: Chapter) -> List<Kind> {
  var now = Arrangement(Layout())
  follow_hints(chapter, edit now)
}

test hints_from_nothing {
  :bo   => [:futon, :kitchen, :tub, :mattress, :table]
  :cleo => [:wall_bed, :mattress, :table, :futon, :kitchen, :tub]
  :dev  => [:wall_bed, :mattress, :table, :futon, :piano, :kitchen, :tub]
  :elif => [:wall_bed, :mattress, :table, :futon, :piano, :kitchen, :tub]
}

// The tub is on the mattress's square, the futon only faces the wrong way, and the kitchen is
// right.
test "hints pass over a locked piece, and over one whose place it has" {
  layout = laid_out([(:futon, a1, :right), (:kitchen, d1, :front), (:tub, a4, :back)])
  var now = Arrangement(layout, [:futon, :kitchen, :tub])
  expect follow_hints(:bo, edit now) == [:table]
  expect locked_against(now, Chapter.bo.hints()) == [:futon, :tub]
}

test "when hints stop short, unlocking the pieces that are named lets them finish" (
  chapter: Chapter,
  spots: [Placement; 16],
  locked: [Kind; 4],
) {
  start = Layout.of(spots.filter(spot => chapter.furniture().has(spot.kind)))
  var now = Arrangement(start, locked)
  _ = follow_hints(chapter, edit now)
  expect locked.all(kind => start.find(kind) is none or now.layout.find(kind) == start.find(kind))

  named = locked_against(now, chapter.hints())
  expect named.is_empty() == (now.layout == chapter.solution())
  for kind in named {
    now = now.with_lock_toggled(kind)
    _ = follow_hints(chapter, edit now)
  }

  expect now.layout == chapter.solution()
}
