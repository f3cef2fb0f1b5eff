// What each resident does with their minute, once everyone has chosen.
part of household

fn Household.act(edit self, who: Size, minute: Minute) -> Wish {
  require who < @residents.size
  claim never panics

  match copy @residents[who].activity {
    :heading(errand, plan, _) => @carry_out(plan, errand, minute)
    :using(_, _, until) if minute >= until and @home.people[who] is :seated(_, seat) =>
      walking.off_seat(@home, @plans(), seat)
    :stowing(_, item) => @stow(who, item)
    :leaving(errand) => @leave(who, errand, minute)
    else => :stay
  }
}

fn Household.carry_out(edit self, plan: Plan, errand: Size, minute: Minute) -> Wish {
  proved require plan.who < @residents.size
    and @residents[plan.who].activity is :heading(started, theirs, _)
    and (started, theirs) == (errand, plan)
  claim never panics

  // It's done once they're in the seat, and not before. Its length is counted from then.
  claim if @home.people[plan.who] == :seated(plan.item, plan.seat) {
    @residents[plan.who].agenda.outcomes[errand] == :done
      and @residents[plan.who].activity
        == :using(errand, plan.item, @residents[plan.who].agenda.errands[errand].ends(minute))
  } else {
    every who, resident in old @residents {
      @residents[who]
        == if who == plan.who {
          Resident {
            ..resident,
            activity: :heading(errand, plan, @residents[who].activity.holdup()),
          }
        } else {
          resident
        }
    }
  }

  // They're waiting just when they're at the piece, and a person is all that keeps it shut.
  claim (@residents[plan.who].activity.holdup() is not none)
    == ((old @home).people[plan.who] == :standing(plan.stand)
      and @home.items[plan.item].pose == :stowed
      and (old @home).is_clear_of_furniture(plan.item))
  claim if @residents[plan.who].activity.holdup() is some(holdup) {
    holdup.errand == errand and (old @home).is_in_the_way(holdup.other, plan.item)
  }

  @residents[plan.who].activity = :heading(errand, plan, none)
  if @home.people[plan.who] != :standing(plan.stand) {
    return walking.toward(@home, plan.who, plan.stand)
  }

  if @home.sit(plan.who, plan.item, plan.seat) {
    edit resident = @residents[plan.who]
    resident.agenda.finish(errand)
    resident.activity = :using(errand, plan.item, resident.agenda.errands[errand].ends(minute))
    return :stay
  }

  // A plan only reserves the floor, so people may still have to get off it, or out from behind it.
  if @home.unfold(plan.item) is some(:person_there(other) | :cuts_off(other)) {
    // It names no squares, or each step that they took would start a new wait.
    holdup = Holdup { errand, other, cause: :in_the_way, squares: [] }
    @residents[plan.who].activity = :heading(errand, plan, holdup)
  }

  if @home.items[plan.item].pose == :stowed { :stay } else { :hands_full }
}

// The last one to leave a piece folds it away.
fn Household.stow(edit self, who: Size, item: Size) -> Wish {
  proved require who < @residents.size
    and @residents[who].activity is :stowing(_, theirs)
    and theirs == item
  claim never panics

  if @home.is_in_use(item) or @plans().any(plan => plan.item == item) {
    @residents[who].activity = :idle
    return :stay
  }

  _ = @home.fold(item)
  :hands_full
}

fn Household.leave(edit self, who: Size, errand: Size, minute: Minute) -> Wish {
  proved require who < @residents.size and @residents[who].activity == :leaving(errand)
  claim never panics

  if @home.people[who] != :hall and not @home.go_out(who) {
    return walking.toward(@home, who, door)
  }

  edit resident = @residents[who]
  resident.agenda.finish(errand)
  resident.activity = :away(errand, resident.agenda.errands[errand].ends(minute))
  :stay
}

// Someone who's free keeps out of the others' way, in the hall if there's nowhere else.
fn Household.make_room(edit self, who: Size, wishes: [Wish]) -> Wish {
  require who < @residents.size and wishes.size == @residents.size
  claim never panics

  var needed = List<Square>()
  for other, resident in @residents {
    if other != who and resident.spot is some(spot) { needed.push(spot) }
    if resident.activity is :using(_, _, _) and wishes[other] is :step(exit) { needed.push(exit) }
  }

  from = @residents[who].spot else @home.people[who].square() else door
  spot = walking.quiet_spot(@home, @plans(), from, needed)
  @residents[who].spot = spot
  if spot is some(square) { return walking.toward(@home, who, square) }
  if @home.people[who] == :hall or @home.go_out(who) { return :stay }
  walking.toward(@home, who, door)
}
