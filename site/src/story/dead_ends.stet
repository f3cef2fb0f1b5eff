// What Suggest can conclude when it has no offer.
import ../day/usable { is_usable }
import ../rules/arrangement { Arrangement }
import ../rules/layout { Layout }
import ./chapters { Chapter }
import ./moves { is_move_of_one, is_move_of_two, leaves_all_usable }
import ./suggestions { best_move }
import ./tally { Tally }

// Suggest skips a move of two that leaves some piece unusable. It can only be sure that no such
// move is better when every piece is usable already.
pub type DeadEnd =
  // No move of one or two pieces does better.
  | no_move_is_better
  // No move of one piece does better, and no move of two makes every piece usable.
  | no_better_single_and_no_usable_pair

pub fn dead_end(chapter: Chapter, now: Arrangement) -> DeadEnd {
  spec layout = now.layout

  // What's said is true of every move of unlocked pieces, whether or not it was weighed.
  claim if best_move(chapter, now) is none and is_furnished_by(chapter, layout) {
    every after: Layout {
      if now.allows(after) { is_true_of(result, chapter, layout, after) }
    }
  }

  claim (result == :no_move_is_better)
    == every kind in chapter.furniture() { is_usable(layout.pieces, kind) }

  prove every after: Layout {
    if is_furnished_by(chapter, layout) and is_move_of_two(layout, after) {
      is_furnished_by(chapter, after)
    }
  }

  // A move of two that was skipped leaves some piece unusable.
  prove every after: Layout {
    if is_furnished_by(chapter, after) and not leaves_all_usable(after) {
      any kind in chapter.furniture() { not is_usable(after.pieces, kind) }
    }
  }

  tally = Tally.of_layout(chapter, now.layout)
  if tally.usable == tally.pieces {
    :no_move_is_better
  } else {
    :no_better_single_and_no_usable_pair
  }
}

spec fn is_furnished_by(chapter: Chapter, layout: Layout) -> Bool {
  every piece in layout.pieces { chapter.furniture().has(piece.kind()) }
}

spec fn is_true_of(said: DeadEnd, chapter: Chapter, before: Layout, after: Layout) -> Bool {
  tally = Tally.of_layout(chapter, after)
  is_better = tally.beats(Tally.of_layout(chapter, before))
  match said {
    :no_move_is_better =>
      not (is_better and (is_move_of_one(before, after) or is_move_of_two(before, after)))
    :no_better_single_and_no_usable_pair => not (is_better and is_move_of_one(before, after))
      and not (tally.usable == tally.pieces and is_move_of_two(before, after))
  }
}
