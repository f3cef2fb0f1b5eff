import ./floor { Square, a1, a3, b1, b3 }
import ./furniture { Facing }
import ./layout { laid_out }

fn with_tub(futon: (Square, Facing), tub: Square) -> Layout {
  laid_out([(:futon, futon.0, futon.1), (:tub, tub, :back)])
}

test "a locked piece can't be moved, turned or taken out, but the others can" {
  before = Arrangement(with_tub((a1, :front), a3), [:futon])
  expect before.with_layout(with_tub((b1, :front), a3)) is none
  expect before.with_layout(with_tub((a1, :right), a3)) is none
  expect before.with_layout(before.layout.without(:futon)) is none
  for changed in [with_tub((a1, :front), b3), before.layout.without(:tub)] {
    expect before.with_layout(changed) == Arrangement(changed, [:futon])
  }
}

test "only a piece in the room is locked, and the order of locking leaves no trace" {
  free = Arrangement(with_tub((a1, :front), a3))
  both = free.with_lock_toggled(:tub).with_lock_toggled(:futon)
  expect both.locked == [:futon, :tub]
  expect both == Arrangement(free.layout, [:tub, :piano, :futon, :tub])
  expect both.with_lock_toggled(:futon).locked == [:tub]
  expect free.with_lock_toggled(:piano) == free
}
