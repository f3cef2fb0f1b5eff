// The note in the corner of the stage.
import ../day/plans
import ../game
import ../hand
import ../story/words

// Says who is waiting just now, and why.
pub view Commentary(minute: Int) {
  live waits = game.score.waits.filter(wait => wait.from <= minute < wait.to)

  <div class="guidance" hidden={@waits.is_empty()}>
    for wait in @waits key wait.who { <p>{words.wait_in_progress(game.day, wait, minute)}</p> }
  </div>
}

pub view Advice() {
  <p class="guidance" class.complaint={hand.complaint is not none} role="status">
    {hand.complaint else next_step()}
  </p>
}

// The next thing to see to, starting with the piece that's selected.
fn next_step() -> Text {
  if hand.selected is some(kind) and plans.fault_of(game.layout, kind) is some(fault) {
    if fault == :not_placed { return "Choose a square for the {kind.noun}." }
    return words.fault_sentence(kind, fault)
  }

  for kind in game.chapter.furniture() {
    fault = plans.fault_of(game.layout, kind) else continue
    how = if fault == :not_placed { " Drag it in, or pick it and then a square." } else { "" }
    return words.fault_sentence(kind, fault) + how
  }

  if game.score.stars() == 3 {
    return "That's all three stars. Run the day and watch it work."
  }

  "Everything has room to open. Run the day to see who gets in whose way."
}
