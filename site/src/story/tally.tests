import ./chapters

// README.md's order of layouts, as a key that's least for the best. The slow models go by this, so
// it has to stay apart from `beats`.
pub fn rank(tally: Tally) -> (Int, Int, Int) { (-tally.usable, -tally.done, tally.waited) }

fn tally(usable: Int, done: Int, waited: Int) -> Tally {
  Tally { usable, pieces: 5, done, tasks: 11, waited }
}

test "usable pieces count first, then tasks done, and then less waiting" {
  worst_first = [tally(4, 11, 0), tally(5, 8, 0), tally(5, 9, 165), tally(5, 9, 164)]
  for i, a in worst_first {
    for j, b in worst_first { expect a.beats(b) == (i > j) }
  }
}

test "pieces in the hall count against a layout, as do the tasks that need them" {
  expect Tally.of_layout(:bo, chapters.first_layout()) == tally(3, 7, 0)
  expect Tally.of_layout(:bo, Chapter.bo.solution()) == tally(5, 11, 0)
}
