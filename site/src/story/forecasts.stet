// How the day would go with one piece on each square, and which way it should face there.
import ../rules/floor { Square }
import ../rules/furniture { Facing, Kind, Piece, Placement }
import ../rules/layout { Layout }
import ./chapters { Chapter }
import ./tally { Tally }

// Where could this piece go, among the others? Moving the piece doesn't change the question, so one
// answer lasts for as long as it's held.
pub type Question { chapter: Chapter, others: Layout, pub readonly kind: Kind }

pub fn Question.new(chapter: Chapter, layout: Layout, kind: Kind) -> Question {
  Question { chapter, others: layout.without(kind), kind }
}

// The tally with the piece in one place.
pub data Trial { piece: Piece, tally: Tally }

pub fn Trial.square(self) -> Square { @piece.placement.anchor }
pub fn Trial.facing(self) -> Facing { @piece.placement.facing }

// The piece can be put there, and this is the tally that the layout would then have.
spec fn Question.is_answered_by(self, trial: Trial) -> Bool {
  trial.piece.kind() == @kind
    and Piece.at(trial.piece.placement) == trial.piece
    and @others.with_piece(trial.piece) is some(changed)
    and trial.tally == Tally.of_layout(@chapter, changed)
}

// Lifting a piece and putting it down is the same as moving it, which is what the page does.
pub proof fn lifting_makes_no_difference(layout: Layout, piece: Piece) {
  claim layout.without(piece.kind()).with_piece(piece) == layout.with_piece(piece)
}

// Plays a day for each facing that fits, in the order front, left, back, right.
pub fn Question.trials_on(self, anchor: Square) -> List<Trial> {
  claim every trial: Trial {
    result.has(trial) == (trial.square() == anchor and @is_answered_by(trial))
  }

  var trials = List<Trial>()
  for facing in Facing.all {
    piece = Piece.at(Placement { kind: @kind, anchor, facing }) else continue
    changed = @others.with_piece(piece) else continue
    trials.push(Trial { piece, tally: Tally.of_layout(@chapter, changed) })
  }

  trials
}

pub fn Question.trials(self) -> List<Trial> {
  claim every trial: Trial { result.has(trial) == @is_answered_by(trial) }

  var trials = List<Trial>()
  for anchor in 0..floor.square_count { trials.append(@trials_on(anchor)) }
  trials
}

// The best facing on a square. A tie keeps the present one, or else goes to the first.
pub fn best_on(trials: [Trial], square: Square, present: Facing?) -> Trial? {
  claim (result is none) == every trial in trials { trial.square() != square }
  claim if result is some(best) {
    trials.has(best) and best.square() == square and every trial in trials {
      if trial.square() == square {
        not trial.tally.beats(best.tally)
          and (trial.facing() != present
            or best.facing() == present
            or best.tally.beats(trial.tally))
      }
    }
  }

  var best: Trial? = none
  for trial in trials {
    if trial.square() != square { continue }
    if best is not some(leader)
        or trial.tally.beats(leader.tally)
        or (trial.facing() == present and not leader.tally.beats(trial.tally)) {
      best = trial
    }
  }

  best
}

pub table Mark | label: Str {
  best         | "best"
  better       | "better"
  same         | "the same"
  worse        | "worse"
}

pub data Prospect { trial: Trial, mark: Mark }

// Each square that the piece can be put on, in order, and how it compares with `now`.
pub fn prospects(trials: [Trial], present: Facing?, now: Tally) -> List<Prospect> {
  claim every trial in trials {
    any prospect in result { prospect.trial.square() == trial.square() }
  }

  claim every prospect in result {
    best_on(trials, prospect.trial.square(), present) == prospect.trial
      and (prospect.mark == :worse) == now.beats(prospect.trial.tally)
      and (prospect.mark is :best | :better) == prospect.trial.tally.beats(now)
      and (prospect.mark == :best)
        == (prospect.trial.tally.beats(now)
          and every trial in trials { not trial.tally.beats(prospect.trial.tally) })
  }

  var found = List<Prospect>()
  for square in 0..floor.square_count {
    trial = best_on(trials, square, present) else continue
    found.push(Prospect { trial, mark: mark_for(trial.tally, now, trials) })
  }

  found
}

fn mark_for(tally: Tally, now: Tally, trials: [Trial]) -> Mark {
  if now.beats(tally) { return :worse }
  if not tally.beats(now) { return :same }
  if trials.any(other => other.tally.beats(tally)) { :better } else { :best }
}
