// How the day would go with one piece on each square, and which way it should face there.
import ../rules/floor { Square }
import ../rules/furniture { Facing, Kind, Piece, Placement }
import ../rules/layout { Layout }
import ./chapters { Chapter }
import ./tally { Tally, measure }

// Where could this piece go, among the others? Moving the piece doesn't change the question, so one
// answer lasts for as long as it's held.
pub type Question { chapter: Chapter, others: Layout, pub readonly kind: Kind }

pub fn Question.new(chapter: Chapter, layout: Layout, kind: Kind) -> Question {
  Question { chapter, others: layout.without(kind), kind }
}

// The figures with the piece in one place.
pub data Trial { piece: Piece, tally: Tally }

pub fn Trial.square(self) -> Square { @piece.placement.anchor }
pub fn Trial.facing(self) -> Facing { @piece.placement.facing }

// Plays a day for each facing that fits, in the order front, left, back, right.
pub fn Question.trials_on(self, anchor: Square) -> List<Trial> {
  var trials = List<Trial>()
  for facing in Facing.all {
    piece = Piece.at(Placement { kind: @kind, anchor, facing }) else continue
    changed = @others.with_piece(piece) else continue
    trials.push(Trial { piece, tally: measure(@chapter, changed) })
  }

  trials
}

pub fn Question.trials(self) -> List<Trial> {
  var trials = List<Trial>()
  for anchor in 0..floor.square_count { trials.append(@trials_on(anchor)) }
  trials
}

// The best facing on a square. A tie keeps the present one, or else goes to the first.
pub fn best_on(trials: [Trial], square: Square, present: Facing?) -> Trial? {
  var best: Trial? = none
  for trial in trials {
    if trial.square() != square { continue }
    if best is not some(leader)
        or trial.tally.beats(leader.tally)
        or (trial.facing() == present and not leader.tally.beats(trial.tally)) {
      best = trial
    }
  }

  best
}

pub table Mark | label: Str {
  best         | "best"
  better       | "better"
  same         | "the same"
  worse        | "worse"
}

pub data Prospect { trial: Trial, mark: Mark }

// Each square that the piece can be put on, in order, and how it compares with `now`.
pub fn prospects(trials: [Trial], present: Facing?, now: Tally) -> List<Prospect> {
  var found = List<Prospect>()
  for square in 0..floor.square_count {
    trial = best_on(trials, square, present) else continue
    found.push(Prospect { trial, mark: mark_for(trial.tally, now, trials) })
  }

  found
}

fn mark_for(tally: Tally, now: Tally, trials: [Trial]) -> Mark {
  if now.beats(tally) { return :worse }
  if not tally.beats(now) { return :same }
  if trials.any(other => other.tally.beats(tally)) { :better } else { :best }
}
