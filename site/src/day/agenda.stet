// One resident's errands, and how far they've got with each.
import ../rules/floor { Square }
import ../rules/furniture { Kind }
import ../rules/layout { Layout }
import ./errands { Errand, Minute }
import ./plans { Fault }
import ./usable { is_usable }

// What keeps someone from setting off names the piece that the other person has, or would be shut
// in with. Once they've got there, they may still find the other person `in_the_way`.
pub type Cause = taken(Kind) | floor_held(Kind) | way_blocked(Kind) | would_trap(Kind) | in_the_way

pub spec fn Cause.kind(self) -> Kind? {
  match self {
    :taken(kind) | :floor_held(kind) | :way_blocked(kind) | :would_trap(kind) => kind
    :in_the_way => none
  }
}

// Why an errand can't be started, whom it's waiting for, and the squares that are in question.
pub data Holdup { errand: Size, other: Size, cause: Cause, squares: List<Square> }

// It's about an errand that needs furniture, and names somebody who lives here.
pub spec fn Holdup.fits(self, errands: [Errand], headcount: Int) -> Bool {
  @errand < errands.size and errands[@errand].furniture is not none and @other < headcount
}

pub type Outcome =
  | pending(Holdup?)
  | done
  | impossible(Fault)
  | crowded_out(Holdup)
  | out_of_time
  // A meal is missed at the same time as its cooking.
  | nothing_cooked(Minute)

pub fn Outcome.is_missed(self) -> Bool { self is not :pending(_) | :done }

// When they gave up, or when they would have started on something that was never possible.
pub fn Outcome.time_missed(self, errand: Errand) -> Minute {
  match self {
    :impossible(_) => errand.earliest
    :nothing_cooked(minute) => minute
    else => errand.latest
  }
}

pub type Agenda { pub readonly errands: List<Errand>, pub readonly outcomes: List<Outcome> }
  claim @errands.size == @outcomes.size
  // No meal is counted as eaten unless it was cooked.
  claim every index, outcome in @outcomes {
    if outcome == :done { @is_cooked_if_meal(index) }
  }
  // The schedule is fixed, nothing that's been settled comes up again, and what's done stays done.
  claim every method {
    @errands == old @errands and every index, outcome in @outcomes {
      if outcome is :pending(_) { (old @outcomes)[index] is :pending(_) }
    }
  }
  claim every method {
    every index, outcome in old @outcomes {
      if outcome == :done { index < @outcomes.size and @outcomes[index] == :done }
    }
  }

pub spec fn Agenda.blames_only(self, headcount: Int) -> Bool {
  every outcome in @outcomes {
    if outcome is :pending(some(holdup)) | :crowded_out(holdup) { holdup.other < headcount }
  }
}

pub spec fn Agenda.is_cooked_if_meal(self, index: Size) -> Bool {
  index < @errands.size
    and (not @errands[index].is_meal or (index > 0 and @outcomes[index - 1] == :done))
}

// It's within its hours, a meal has been cooked, and if it has to wait its turn, all those before
// it are settled.
pub spec fn Agenda.is_due(self, index: Size, minute: Int) -> Bool {
  index < @errands.size
    and @outcomes[index] is :pending(_)
    and @errands[index].earliest <= minute <= @errands[index].latest
    and @is_cooked_if_meal(index)
    and (not @errands[index].is_in_turn
      or every earlier in 0..index { @outcomes[earlier] is not :pending(_) })
}

// Nobody waits for a piece that could never be used.
pub fn Agenda.new(errands: [Errand], layout: Layout) -> Agenda {
  claim result.errands == errands
  claim every index, errand in errands {
    if errand.furniture is some(kind) and not is_usable(layout.pieces, kind) {
      result.outcomes[index] is :impossible(_)
    } else {
      result.outcomes[index] == :pending(none)
    }
  }

  outcomes = errands.map(errand => {
    kind = errand.furniture else return Outcome.pending(none)
    fault = plans.fault_of(layout, kind) else return Outcome.pending(none)
    Outcome.impossible(fault)
  })

  Agenda { errands, outcomes }
}

// The errands that could be started now, in the order that the resident prefers them.
pub fn Agenda.due(self, minute: Int) -> List<Size> {
  claim every index: Size { result.has(index) == @is_due(index, minute) }
  claim every i in 1..result.size { result[i - 1] < result[i] }

  var due = List<Size>(), is_next = true
  for index, errand in @errands {
    invariant is_next == every earlier in 0..index { @outcomes[earlier] is not :pending(_) }

    if @outcomes[index] is not :pending(_) { continue }
    is_ready = (is_next or not errand.is_in_turn)
      and (not errand.is_meal or (index > 0 and @outcomes[index - 1] == :done))
    if is_ready and errand.earliest <= minute <= errand.latest { due.push(index) }

    is_next = false
  }

  due
}

pub fn Agenda.note(edit self, holdup: Holdup) {
  proved require holdup.errand < @outcomes.size and @outcomes[holdup.errand] is :pending(_)

  @outcomes[holdup.errand] = :pending(holdup)
}

pub fn Agenda.finish(edit self, errand: Size) {
  proved require @is_cooked_if_meal(errand)

  @outcomes[errand] = :done
}

// What has become of an errand by `minute`, if it stood at `before` and those ahead of it stand as
// they do now.
spec fn Agenda.fate(self, index: Size, before: Outcome, minute: Int) -> Outcome {
  require index < @errands.size

  errand = @errands[index]
  match before {
    :pending(_)
      if errand.is_meal and index > 0 and @outcomes[index - 1] is not :pending(_) | :done =>
        :nothing_cooked(@outcomes[index - 1].time_missed(@errands[index - 1]))
    :pending(some(why)) if errand.latest < minute => :crowded_out(why)
    :pending(none) if errand.latest < minute => :out_of_time
    else => before
  }
}

// Gives up on whatever it's too late to start, and on any meal whose cooking was missed.
pub fn Agenda.expire(edit self, minute: Int) {
  claim every index, before in old @outcomes { @outcomes[index] == @fate(index, before, minute) }

  for index in 0..@errands.size {
    :pending(holdup) = @outcomes[index] else continue
    if @errands[index].is_meal and index > 0 and @outcomes[index - 1].is_missed() {
      @outcomes[index] = :nothing_cooked(@outcomes[index - 1].time_missed(@errands[index - 1]))
    } else if @errands[index].latest < minute {
      @outcomes[index] = if holdup is some(why) { :crowded_out(copy why) } else { :out_of_time }
    }
  }
}
