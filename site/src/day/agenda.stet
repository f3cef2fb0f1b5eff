// One resident's errands, and how far they've got with each.
import ../rules/floor { Square }
import ../rules/furniture { Kind }
import ../rules/layout { Layout }
import ./errands { Errand }
import ./plans { Fault }

// Each cause names the piece that the other person has, or would be shut in with.
pub type Cause = taken(Kind) | floor_held(Kind) | way_blocked(Kind) | would_trap(Kind)

// Why an errand can't be started, whom it's waiting for, and the squares that are in question.
pub data Holdup { errand: Size, other: Size, cause: Cause, squares: List<Square> }

pub type Outcome = pending(Holdup?) | done | impossible(Fault) | crowded_out(Holdup) | out_of_time

pub type Agenda { pub readonly errands: List<Errand>, pub readonly outcomes: List<Outcome> }
  claim @errands.size == @outcomes.size

// Nobody waits for a piece that could never be used.
pub fn Agenda.new(errands: [Errand], layout: Layout) -> Agenda {
  outcomes = errands.map(errand => {
    kind = errand.furniture else return Outcome.pending(none)
    fault = plans.fault_of(layout, kind) else return Outcome.pending(none)
    Outcome.impossible(fault)
  })

  Agenda { errands, outcomes }
}

// The errands that could be started now, in the order that the resident prefers them.
pub fn Agenda.due(self, minute: Int) -> List<Size> {
  var due = List<Size>(), is_next = true
  for index, errand in @errands {
    if @outcomes[index] is not :pending(_) { continue }
    if errand.earliest <= minute <= errand.latest and (is_next or not errand.is_in_turn) {
      due.push(index)
    }

    is_next = false
  }

  due
}

pub fn Agenda.note(edit self, holdup: Holdup) { @outcomes[holdup.errand] = :pending(holdup) }

pub fn Agenda.finish(edit self, errand: Size) { @outcomes[errand] = :done }

// Gives up on whatever it's too late to start.
pub fn Agenda.expire(edit self, minute: Int) {
  for index in 0..@errands.size {
    if @outcomes[index] is :pending(holdup) and @errands[index].latest < minute {
      @outcomes[index] = if holdup is some(why) { :crowded_out(copy why) } else { :out_of_time }
    }
  }
}
