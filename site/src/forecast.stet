// The Forecast switch, and what it knows about the piece that the player has hold of.
import storage
import worker
import ./dragging
import ./game
import ./hand
import ./rules/floor { Square }
import ./rules/furniture { Facing, Kind, Piece }
import ./story/forecasts { Prospect, Question, Trial }

// It's saved apart from the layouts, or switching it in one tab would empty Undo in the others.
live switch = storage.slot("fold-away-apartment-forecast", false)

pub live is_on = @switch.value

pub fn turn_on(is_wanted: Bool) { @switch.set(is_wanted) }

live question: Question? = if @is_on and not hand.has_locked_piece and hand.selected is some(kind) {
  Question(game.chapter, game.layout, kind)
} else {
  none
}

data Answer { question: Question, trials: List<Trial> }

var answer: Answer? = none

task think {
  restart on @question

  // A mark that goes away with the focus on it doesn't say so.
  @pointed = none
  asked = @question else return
  if trials_for(asked) is not none { return }

  // If the worker can't be loaded, a short pause is better than no answer.
  trials = await worker.run(() => asked.trials()) else asked.trials()
  @answer = Answer { question: asked, trials }
}

fn trials_for(asked: Question) -> List<Trial>? {
  if @answer is some(known) and known.question == asked { known.trials } else { none }
}

// The squares to mark. It's none while there's no piece to mark them for, or no answer yet.
pub live prospects: List<Prospect>? = if @question is some(asked)
    and trials_for(asked) is some(trials) {
  forecasts.prospects(trials, present_facing(asked.kind), game.tally)
} else {
  none
}

// The square that has the pointer over it, or the keyboard's focus on its mark.
var pointed: Square? = none

pub fn point_at(square: Square?) { @pointed = square }

// The prospect that's read out. In a drag, it's the one that a drop would bring about.
pub live looked_at: Prospect? = {
  square = if dragging.is_dragging { dragging.landing?.placement.anchor } else { @pointed }
  (@prospects else []).first_where(prospect => prospect.trial.square() == square)
}

fn present_facing(kind: Kind) -> Facing? { game.layout.find(kind)?.placement.facing }

// How a piece that's about to be put down should face. That can't wait for the worker, so one
// square is worked out on the spot if need be.
pub fn faced(piece: Piece) -> Piece {
  if not @is_on { return piece }
  (asked, square) = (Question(game.chapter, game.layout, piece.kind()), piece.placement.anchor)
  trials = trials_for(asked) else asked.trials_on(square)
  best = forecasts.best_on(trials, square, present_facing(piece.kind()))
    else panic("it fits the way that it faces")
  best.piece
}
