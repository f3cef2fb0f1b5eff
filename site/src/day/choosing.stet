// How a resident who's free chooses what to do next.
part of household

// Starts on the first errand that's possible, or else waits for the first that's due.
fn Household.choose(edit self, who: Size, minute: Minute) {
  require who < @residents.size
  proved require @residents[who].activity.is_free()
  claim never panics

  // They only start what's due, and only stay put if they can't start anything that is.
  claim match @residents[who].activity {
    :heading(errand, _, _) | :leaving(errand) => @residents[who].agenda.is_due(errand, minute)
    :waiting(holdup) => @residents[who].agenda.is_due(holdup.errand, minute)
      and every errand: Size {
        if @residents[who].agenda.is_due(errand, minute) { (old self).is_held_up(who, errand) }
      }
    :idle => every errand: Size { not @residents[who].agenda.is_due(errand, minute) }
    else => false
  }

  @residents[who].agenda.expire(minute)
  var first_holdup: Holdup? = none
  due = @residents[who].agenda.due(minute)
  for at, errand in due {
    invariant @home == old @home and @plans() == (old self).plans()
    invariant every other: Size {
      @residents[who].agenda.is_due(other, minute) == due.has(other)
    }

    invariant every i in 0..at { (old self).is_held_up(who, due[i]) }
    invariant if first_holdup is some(holdup) {
      due.has(holdup.errand) and holdup.fits(@residents[who].agenda.errands, @residents.size)
    } else {
      at == 0
    }

    activity = @set_about(who, errand)
    if activity is :waiting(holdup) {
      @residents[who].agenda.note(holdup)
      if first_holdup is none { first_holdup = holdup }
      continue
    }

    if first_holdup is some(holdup) {
      @detours.push(Detour { minute, who, holdup, instead: errand })
    }

    @residents[who].activity = activity
    @residents[who].spot = none
    return
  }

  @residents[who].activity = if first_holdup is some(holdup) { :waiting(holdup) } else { :idle }
}

// The errand calls for a piece that nobody could set off for now.
spec fn Household.is_held_up(self, who: Size, errand: Size) -> Bool {
  who < @residents.size
    and errand < @residents[who].agenda.errands.size
    and @home.items.find_where(
      item => item.piece.kind() == @residents[who].agenda.errands[errand].furniture
    ) is some(index)
    and not is_available(@home, @plans(), index)
}

fn Household.set_about(self, who: Size, errand: Size) -> Activity {
  proved require who < @residents.size and errand < @residents[who].agenda.errands.size
  proved require @residents[who].agenda.outcomes[errand] is :pending(_)
  claim never panics
  claim is_about_their_errand(Resident { ..@residents[who], activity: result }, who, @home.pieces())
  claim (result is :waiting(_)) == @is_held_up(who, errand)
  claim match result {
    :waiting(holdup) =>
      holdup.errand == errand and holdup.fits(@residents[who].agenda.errands, @residents.size)
    :heading(started, _, none) | :leaving(started) => started == errand
    else => false
  }

  kind = @residents[who].agenda.errands[errand].furniture else return :leaving(errand)
  index = @home.items.find_where(item => item.piece.kind() == kind)
    else panic("an errand is only due if its furniture is there")
  plan = plans.make(@home, @plans(), who, index) catch obstacle {
    return :waiting(@blame(errand, index, obstacle))
  }

  :heading(errand, plan, none)
}
