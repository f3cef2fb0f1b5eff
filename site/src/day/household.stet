// The residents, living in the apartment a minute at a time.
import ../rules/apartment { Apartment }
import ../rules/floor { Square, door }
import ../rules/furniture { Piece }
import ../rules/layout { Layout }
import ./activity { Activity }
import ./agenda { Agenda, Holdup }
import ./errands { Errand, Minute, day_length }
import ./plans { Obstacle, Plan }
import ./usable { is_available, is_out, is_real, is_usable }
import ./walking { Wish }

// `spot` is where they keep out of the way while they're free.
pub data Resident { agenda: Agenda, activity: Activity = :idle, spot: Square? = none }

// Someone couldn't start one errand, and picked another instead of waiting.
pub data Detour { minute: Int, who: Size, holdup: Holdup, instead: Size }

pub type Household {
  pub readonly home: Apartment,
  pub readonly residents: List<Resident>,
  pub readonly detours: List<Detour> = [],
}
  claim @residents.size == @home.people.size
  // Nobody is left wanting a piece that could never be used.
  claim every resident in @residents { wants_only_usable(resident.agenda, @home.pieces()) }
  claim every who, resident in @residents { is_about_their_errand(resident, who, @home.pieces()) }
  // Nobody waits for, sets off for or sits at a meal that they haven't cooked.
  claim every resident in @residents {
    if resident.activity.errand() is some(errand) { resident.agenda.is_cooked_if_meal(errand) }
  }
  // All that's recorded about a wait names errands and people that there are.
  claim every resident in @residents {
    resident.agenda.blames_only(@residents.size)
      and resident.activity.fits(resident.agenda.errands, @residents.size)
  }
  claim every detour in @detours {
    detour.who < @residents.size
      and detour.fits(@residents[detour.who].agenda.errands, @residents.size)
  }
  // Whoever is in a seat is using that piece.
  claim every who, place in @home.people {
    if place is :seated(item, _) {
      @residents[who].activity is :using(_, used, _) and used == item
    }
  }
  // Nothing is left open: until a piece is stowed, there's somebody who has it.
  claim every index, item in @home.items {
    item.pose == :stowed or any resident in @residents { resident.activity.item() == index }
  }
  claim every method {
    @residents.size == old @residents.size and every who, resident in @residents {
      resident.agenda.errands == (old @residents)[who].agenda.errands
    }
  }

pub spec fn Detour.fits(self, errands: [Errand], headcount: Int) -> Bool {
  @holdup.fits(errands, headcount) and @instead < errands.size
}

spec fn wants_only_usable(agenda: Agenda, pieces: [Piece]) -> Bool {
  every index, errand in agenda.errands {
    if agenda.outcomes[index] is :pending(_) and errand.furniture is some(kind) {
      is_usable(pieces, kind)
    }
  }
}

// They only busy themselves with the piece that their errand calls for.
spec fn is_about_their_errand(resident: Resident, who: Size, pieces: [Piece]) -> Bool {
  errands = resident.agenda.errands
  match resident.activity {
    :idle | :waiting(_) => true
    :heading(errand, plan, _) => plan.who == who and calls_for(errands, errand, pieces, plan.item)
    :using(errand, item, _) | :stowing(errand, item) => calls_for(errands, errand, pieces, item)
    :leaving(errand) | :away(errand, _) =>
      errand < errands.size and errands[errand].furniture is none
  }
}

spec fn calls_for(errands: [Errand], errand: Size, pieces: [Piece], item: Size) -> Bool {
  errand < errands.size and item < pieces.size and errands[errand].furniture == pieces[item].kind()
}

pub fn Household.new(layout: Layout, schedules: [List<Errand>]) -> Household {
  claim result.residents.size == schedules.size

  Household {
    home: Apartment(layout, schedules.size),
    residents: schedules.map(schedule => Resident { agenda: Agenda(schedule, layout) }),
  }
}

// Everyone chooses before anyone acts, so that a piece is left open for whoever wants it next.
pub fn Household.live_through(edit self, minute: Minute) {
  claim never panics

  for index in 0..@home.items.size { @home.turn_hinge(index) }
  for who in 0..@residents.size { @catch_up(who, minute) }
  for who in 0..@residents.size {
    if @residents[who].activity.is_free() { @choose(who, minute) }
  }

  var wishes = List.filled(@residents.size, Wish.stay)
  for who in 0..@residents.size { wishes[who] = @act(who, minute) }
  for who in 0..@residents.size {
    if @residents[who].activity.is_free() { wishes[who] = @make_room(who, wishes) }
  }

  walking.take_steps(edit @home, wishes)
}

// The next minute at which something falls due, is given up or comes to its end.
pub fn Household.next_alarm(self, minute: Minute) -> Minute {
  claim minute == day_length or result > minute

  var alarms = List<Int>()
  for resident in @residents {
    for errand in resident.agenda.errands { alarms.extend([errand.earliest, errand.latest + 1]) }
    if resident.activity is :using(_, _, until) | :away(_, until) { alarms.push(until) }
  }

  min(alarms.filter(alarm => alarm > minute).min() else day_length, day_length)
}

fn Household.plans(self) -> List<Plan> {
  claim every resident in @residents {
    if resident.activity is :heading(_, plan, _) { result.has(plan) }
  }

  claim every plan in result {
    plan.who < @residents.size
      and @residents[plan.who].activity is :heading(_, theirs, _)
      and theirs == plan
  }

  @residents.filter_map(it => if it.activity is :heading(_, plan, _) { some(plan) } else { none })
}

// Ends an activity that's over.
fn Household.catch_up(edit self, who: Size, minute: Minute) {
  require who < @residents.size

  @residents[who].activity = match @residents[who].activity {
    :using(errand, item, _) if @home.people[who] is :standing(_) => :stowing(errand, item)
    :stowing(_, item) if @home.items[item].pose == :stowed => :idle
    :away(_, until) if minute >= until => :idle
    else => return
  }
}

// Starts on the first errand that's possible, or else waits for the first that's due.
fn Household.choose(edit self, who: Size, minute: Minute) {
  require who < @residents.size
  proved require @residents[who].activity.is_free()
  claim never panics

  // They only start what's due, and only stay put if they can't start anything that is.
  claim match @residents[who].activity {
    :heading(errand, _, _) | :leaving(errand) => @residents[who].agenda.is_due(errand, minute)
    :waiting(holdup) => @residents[who].agenda.is_due(holdup.errand, minute)
      and every errand: Size {
        if @residents[who].agenda.is_due(errand, minute) { (old self).is_held_up(who, errand) }
      }
    :idle => every errand: Size { not @residents[who].agenda.is_due(errand, minute) }
    else => false
  }

  @residents[who].agenda.expire(minute)
  var first_holdup: Holdup? = none
  due = @residents[who].agenda.due(minute)
  for at, errand in due {
    invariant @home == old @home and @plans() == (old self).plans()
    invariant every other: Size {
      @residents[who].agenda.is_due(other, minute) == due.has(other)
    }

    invariant every i in 0..at { (old self).is_held_up(who, due[i]) }
    invariant if first_holdup is some(holdup) {
      due.has(holdup.errand) and holdup.fits(@residents[who].agenda.errands, @residents.size)
    } else {
      at == 0
    }

    activity = @set_about(who, errand)
    if activity is :waiting(holdup) {
      @residents[who].agenda.note(holdup)
      if first_holdup is none { first_holdup = holdup }
      continue
    }

    if first_holdup is some(holdup) {
      @detours.push(Detour { minute, who, holdup, instead: errand })
    }

    @residents[who].activity = activity
    @residents[who].spot = none
    return
  }

  @residents[who].activity = if first_holdup is some(holdup) { :waiting(holdup) } else { :idle }
}

// The errand calls for a piece that nobody could set off for now.
spec fn Household.is_held_up(self, who: Size, errand: Size) -> Bool {
  who < @residents.size
    and errand < @residents[who].agenda.errands.size
    and @home.items.find_where(
      item => item.piece.kind() == @residents[who].agenda.errands[errand].furniture
    ) is some(index)
    and not is_available(@home, @plans(), index)
}

fn Household.set_about(self, who: Size, errand: Size) -> Activity {
  proved require who < @residents.size and errand < @residents[who].agenda.errands.size
  proved require @residents[who].agenda.outcomes[errand] is :pending(_)
  claim never panics
  claim is_about_their_errand(Resident { ..@residents[who], activity: result }, who, @home.pieces())
  claim (result is :waiting(_)) == @is_held_up(who, errand)
  claim match result {
    :waiting(holdup) =>
      holdup.errand == errand and holdup.fits(@residents[who].agenda.errands, @residents.size)
    :heading(started, _, none) | :leaving(started) => started == errand
    else => false
  }

  kind = @residents[who].agenda.errands[errand].furniture else return :leaving(errand)
  index = @home.items.find_where(item => item.piece.kind() == kind)
    else panic("an errand is only due if its furniture is there")
  plan = plans.make(@home, @plans(), who, index) catch obstacle {
    return :waiting(@blame(errand, index, obstacle))
  }

  :heading(errand, plan, none)
}

fn Household.blame(self, errand: Size, index: Size, obstacle: Obstacle) -> Holdup {
  proved require index < @home.items.size and is_real(@home, @plans(), index, obstacle)
  proved require is_usable(@home.pieces(), @home.items[index].piece.kind())
  claim never panics
  claim result.errand == errand

  // Whoever is blamed has the piece that's named.
  claim result.other < @residents.size
    and @residents[result.other].activity.item() is some(held)
    and @home.items[held].piece.kind() == result.cause.kind()

  (other, squares): (Size, List<Square>) = match obstacle {
    // A piece that's due can only be walled in if the seat that's within reach is taken.
    :taken | :walled_in => (@keeper_of(index), @home.items[index].piece.seats)
    :floor_held(item, squares) => (@keeper_of(item), squares)
    :way_blocked(item) => (@keeper_of(item), @home.items[item].piece.working)
    :stand_held(who, square) | :would_trap(who, square) => (who, [square])
  }

  item = @residents[other].activity.item() else panic("they have a seat, or a plan for one")
  kind = @home.items[item].piece.kind()
  cause: agenda.Cause = match obstacle {
    :taken | :walled_in => :taken(kind)
    :floor_held(_, _) | :stand_held(_, _) => :floor_held(kind)
    :way_blocked(_) => :way_blocked(kind)
    :would_trap(_, _) => :would_trap(kind)
  }

  Holdup { errand, other, cause, squares }
}

// Who answers for an item being out. Someone who has finished with it only does if nobody else is
// using it, or has set off to.
fn Household.keeper_of(self, item: Size) -> Size {
  proved require is_out(@home, @plans(), item)
  claim never panics
  claim result < @residents.size and @residents[result].activity.item() == item

  user =
    @residents.find_where(it => it.activity.item() == item and it.activity is not :stowing(_, _))
  if user is some(who) { return who }
  @residents.find_where(it => it.activity.item() == item) else panic("nothing is left open")
}

fn Household.act(edit self, who: Size, minute: Minute) -> Wish {
  require who < @residents.size
  claim never panics

  match copy @residents[who].activity {
    :heading(errand, plan, _) => @carry_out(plan, errand, minute)
    :using(_, _, until) if minute >= until and @home.people[who] is :seated(_, seat) =>
      walking.off_seat(@home, @plans(), seat)
    :stowing(_, item) => @stow(who, item)
    :leaving(errand) => @leave(who, errand, minute)
    else => :stay
  }
}

fn Household.carry_out(edit self, plan: Plan, errand: Size, minute: Minute) -> Wish {
  proved require plan.who < @residents.size
    and @residents[plan.who].activity is :heading(started, theirs, _)
    and (started, theirs) == (errand, plan)
  claim never panics

  // It's done once they're in the seat, and not before. Its length is counted from then.
  claim if @home.people[plan.who] == :seated(plan.item, plan.seat) {
    @residents[plan.who].agenda.outcomes[errand] == :done
      and @residents[plan.who].activity
        == :using(errand, plan.item, @residents[plan.who].agenda.errands[errand].ends(minute))
  } else {
    every who, resident in old @residents {
      @residents[who]
        == if who == plan.who {
          Resident {
            ..resident,
            activity: :heading(errand, plan, @residents[who].activity.holdup()),
          }
        } else {
          resident
        }
    }
  }

  // They're waiting just when they're at the piece, and a person is all that keeps it shut.
  claim (@residents[plan.who].activity.holdup() is not none)
    == ((old @home).people[plan.who] == :standing(plan.stand)
      and @home.items[plan.item].pose == :stowed
      and (old @home).is_clear_of_furniture(plan.item))
  claim if @residents[plan.who].activity.holdup() is some(holdup) {
    holdup.errand == errand and (old @home).is_in_the_way(holdup.other, plan.item)
  }

  @residents[plan.who].activity = :heading(errand, plan, none)
  if @home.people[plan.who] != :standing(plan.stand) {
    return walking.toward(@home, plan.who, plan.stand)
  }

  if @home.sit(plan.who, plan.item, plan.seat) {
    edit resident = @residents[plan.who]
    resident.agenda.finish(errand)
    resident.activity = :using(errand, plan.item, resident.agenda.errands[errand].ends(minute))
    return :stay
  }

  // A plan only reserves the floor, so people may still have to get off it, or out from behind it.
  if @home.unfold(plan.item) is some(:person_there(other) | :cuts_off(other)) {
    // It names no squares, or each step that they took would start a new wait.
    holdup = Holdup { errand, other, cause: :in_the_way, squares: [] }
    @residents[plan.who].activity = :heading(errand, plan, holdup)
  }

  if @home.items[plan.item].pose == :stowed { :stay } else { :hands_full }
}

// The last one to leave a piece folds it away.
fn Household.stow(edit self, who: Size, item: Size) -> Wish {
  proved require who < @residents.size
    and @residents[who].activity is :stowing(_, theirs)
    and theirs == item
  claim never panics

  if @home.is_in_use(item) or @plans().any(plan => plan.item == item) {
    @residents[who].activity = :idle
    return :stay
  }

  _ = @home.fold(item)
  :hands_full
}

fn Household.leave(edit self, who: Size, errand: Size, minute: Minute) -> Wish {
  proved require who < @residents.size and @residents[who].activity == :leaving(errand)
  claim never panics

  if @home.people[who] != :hall and not @home.go_out(who) {
    return walking.toward(@home, who, door)
  }

  edit resident = @residents[who]
  resident.agenda.finish(errand)
  resident.activity = :away(errand, resident.agenda.errands[errand].ends(minute))
  :stay
}

// Someone who's free keeps out of the others' way, in the hall if there's nowhere else.
fn Household.make_room(edit self, who: Size, wishes: [Wish]) -> Wish {
  require who < @residents.size and wishes.size == @residents.size
  claim never panics

  var needed = List<Square>()
  for other, resident in @residents {
    if other != who and resident.spot is some(spot) { needed.push(spot) }
    if resident.activity is :using(_, _, _) and wishes[other] is :step(exit) { needed.push(exit) }
  }

  from = @residents[who].spot else @home.people[who].square() else door
  spot = walking.quiet_spot(@home, @plans(), from, needed)
  @residents[who].spot = spot
  if spot is some(square) { return walking.toward(@home, who, square) }
  if @home.people[who] == :hall or @home.go_out(who) { return :stay }
  walking.toward(@home, who, door)
}
