// The Forecast switch, and what it knows about the piece that the player has hold of.
import storage
import ./game
import ./rules/floor { Square }
import ./rules/furniture { Facing, Kind, Piece }
import ./story/forecasts { Question, Trial }

// It's saved apart from the layouts, or switching it in one tab would empty Undo in the others.
live switch = storage.slot("fold-away-apartment-forecast", false)

pub live is_on = @switch.value

pub fn turn_on(is_wanted: Bool) { @switch.set(is_wanted) }

fn present_facing(kind: Kind) -> Facing? { game.layout.find(kind)?.placement.facing }

// The piece's best facing on a square, if it can be put there.
fn trial_on(kind: Kind, square: Square) -> Trial? {
  trials = Question(game.chapter, game.layout, kind).trials_on(square)
  forecasts.best_on(trials, square, present_facing(kind))
}

// How a piece that's about to be put down should face.
pub fn faced(piece: Piece) -> Piece {
  if not @is_on { return piece }
  best = trial_on(piece.kind(), piece.placement.anchor) else panic("it fits the way that it faces")
  best.piece
}
