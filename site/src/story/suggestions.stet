// Picks the best of the moves that Suggest weighs.
import ../rules/arrangement { Arrangement }
import ../rules/furniture { Piece }
import ../rules/layout { Layout }
import ./chapters { Chapter }
import ./move_lists
import ./moves { is_weighed, keeps_every_piece, no_move_loses_a_piece }
import ./tally { Tally }

// The layout after a move, and its tally.
pub data Offer { layout: Layout, tally: Tally }

// The pieces that an offer moves, as they'd then be.
pub fn Offer.moved_from(self, before: Layout) -> List<Piece> {
  @layout.pieces.filter(piece => not before.pieces.has(piece))
}

// It's none if no move that it weighs does better than the layout as it is.
pub fn best_move(chapter: Chapter, now: Arrangement) -> Offer? {
  spec layout = now.layout

  // The offer is a move that Suggest should weigh, its tally is its own, and it beats now's.
  claim if result is some(offer) {
    is_weighed(layout, offer.layout)
      and now.allows(offer.layout)
      and offer.tally == Tally.of_layout(chapter, offer.layout)
      and offer.tally.beats(Tally.of_layout(chapter, layout))
  }

  // No such move beats the offer, or if there's none, the layout as it is.
  claim every after: Layout {
    if is_weighed(layout, after) and now.allows(after) {
      not Tally.of_layout(chapter, after).beats(result?.tally else Tally.of_layout(chapter, layout))
    }
  }

  // Taking an offer never sends a piece to the hall, or leaves fewer that can be used.
  claim if result is some(offer) {
    offer.tally.usable >= Tally.of_layout(chapter, layout).usable
      and keeps_every_piece(layout, offer.layout)
  }

  prove every after: Layout {
    if is_weighed(layout, after) { keeps_every_piece(layout, after) }
  } by {
    no_move_loses_a_piece(layout, after)
  }

  allowed = move_lists.to_weigh(now.layout).filter(after => now.allows(after))
  best_of(chapter, allowed, Tally.of_layout(chapter, now.layout))
}

// A tie goes to the earlier layout.
fn best_of(chapter: Chapter, layouts: [Layout], now: Tally) -> Offer? {
  claim if result is some(offer) {
    layouts.has(offer.layout)
      and offer.tally == Tally.of_layout(chapter, offer.layout)
      and offer.tally.beats(now)
  }

  claim every layout in layouts {
    not Tally.of_layout(chapter, layout).beats(result?.tally else now)
  }

  var best: Offer? = none
  for layout in layouts {
    tally = Tally.of_layout(chapter, layout)
    if tally.beats(best?.tally else now) { best = Offer { layout, tally } }
  }

  best
}
