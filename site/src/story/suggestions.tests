import ../day/plans
import ../rules/furniture { Facing, Kind, Placement }
import ../rules/layout { laid_out }
import ./dead_ends
import ./examples { blocked_dev, crowded_elif, stuck_elif, waiting_bo }
import ./samples { Sample }
import ./tally { rank }
import ../rules/floor { a4, d2 }

// Takes the next offer, and says what moved and the figures that it came to.
fn follow(chapter: Chapter, edit layout: Layout, locked: [Kind] = []) -> Text {
  offer = best_move(chapter, Arrangement(layout, locked)) else return "none"
  moves = offer.moved_from(layout).map(
    piece => "{piece.kind().noun} {floor.name_of(piece.placement.anchor)} {piece.placement.facing.name}"
  )

  layout = offer.layout
  "{moves.join(", ")}: {offer.tally.usable} {offer.tally.done} {offer.tally.waited}"
}

test "of many moves that are as good, the first piece's first is offered" {
  var layout = laid_out(waiting_bo)
  expect follow(:bo, edit layout) == "futon E2 front: 5 11 0"
  expect follow(:bo, edit layout) == "none"
}

test "two pieces may swap, and the offers run out short of the best layout" {
  var layout = laid_out(crowded_elif)
  expect follow(:elif, edit layout) == "futon B2 back, mattress E4 back: 7 21 255"
  expect follow(:elif, edit layout) == "mattress E1 front, table D3 right: 7 23 212"
  expect follow(:elif, edit layout) == "futon A1 right, piano B2 front: 7 23 182"
  expect follow(:elif, edit layout) == "none"
}

test "one piece is moved alone if no two do better" {
  var layout = laid_out(blocked_dev)
  expect follow(:dev, edit layout) == "mattress E4 left: 7 19 160"
  expect follow(:dev, edit layout) == "futon A1 right, tub A2 right: 7 20 85"
}

test "a locked piece is left out of a swap" {
  var layout = laid_out(crowded_elif)
  expect follow(:elif, edit layout, locked: [:mattress])
    == "kitchen E1 left, tub A3 right: 7 20 485"
  expect follow(:elif, edit layout, locked: Kind.all) == "none"
}

test "a move of two that mends only one of two pieces isn't offered, and isn't denied" {
  stuck = laid_out(stuck_elif)
  others = stuck_elif.filter(spot => spot.0 is not :tub | :table)
  better = Tally.of_layout(:elif, laid_out(others + [(:tub, a4, :back), (:table, d2, :right)]))
  expect (better.usable, better.done) == (6, 20) and better.beats(Tally.of_layout(:elif, stuck))
  expect best_move(:elif, Arrangement(stuck)) is none
  expect dead_ends.dead_end(:elif, Arrangement(stuck)) == :no_better_single_and_no_usable_pair
}

// README.md's rule for Suggest, done the slow way: build every layout afresh, and sort by the whole
// order.
fn plain_best_move(chapter: Chapter, layout: Layout, locked: [Kind]) -> Layout? {
  var elsewhere = List<Placement>()
  for piece in layout.pieces {
    if locked.has(piece.kind()) { continue }
    for anchor in 0..floor.square_count {
      for facing in Facing.all {
        placement = Placement { kind: piece.kind(), anchor, facing }
        if placement != piece.placement and Piece.at(placement) is not none {
          elsewhere.push(placement)
        }
      }
    }
  }

  var moves = List<List<Placement>>()
  for first in elsewhere.reversed() {
    moves.push([first])
    for second in elsewhere {
      if Int(first.kind) < Int(second.kind) { moves.push([first, second]) }
    }
  }

  weighed = moves.filter_map(move => {
    left = layout.placements().filter(it => not move.any(moved => moved.kind == it.kind))
    changed = Layout.of(left + move)
    if changed.pieces.size < layout.pieces.size { return none }
    if move.size == 2 and changed.pieces.any(it => plans.fault_of(changed, it.kind()) is not none) {
      return none
    }

    order = move.map(it => {
      is_turned = layout.find(it.kind)?.placement.facing != it.facing
      (Int(it.kind), Int(it.anchor), is_turned, Int(it.facing))
    })

    some((changed, (rank(Tally.of_layout(chapter, changed)), move.size, order)))
  })

  (best, key) = try weighed.min_by(it => it.1)
  if key.0 < rank(Tally.of_layout(chapter, layout)) { best } else { none }
}

// Each search plays up to a few thousand days, so these are a fixed few and not generated.
test "the offer is the one that the plain search finds, ties and all" {
  set_time_limit(120s)
  (chapter, seed) = (each(Chapter.all), u64(each(0..3)))
  layout =
    Sample { chapter, spread: each(samples.Spread.scattered(seed), :workable(seed)) }.layout()
  offer = best_move(chapter, Arrangement(layout))
  expect offer?.layout == plain_best_move(chapter, layout, [])
  if offer is some(found) {
    expect found.tally == Tally.of_layout(chapter, found.layout)

    // The player refuses, and locks a piece that it would have moved.
    locked = [found.moved_from(layout)[0].kind()]
    expect best_move(chapter, Arrangement(layout, locked))?.layout
      == plain_best_move(chapter, layout, locked)
  }
}
