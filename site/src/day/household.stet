// The residents, living in the apartment a minute at a time.
import ../rules/apartment { Apartment }
import ../rules/floor { Square, door }
import ../rules/furniture { Piece }
import ../rules/layout { Layout }
import ./activity { Activity }
import ./agenda { Agenda, Holdup }
import ./errands { Errand, Minute, day_length }
import ./plans { Obstacle, Plan }
import ./usable { is_available, is_out, is_real, is_usable }
import ./walking { Wish }

part choosing, blaming, acting

// `spot` is where they keep out of the way while they're free.
pub data Resident { agenda: Agenda, activity: Activity = :idle, spot: Square? = none }

// Someone couldn't start one errand, and picked another instead of waiting.
pub data Detour { minute: Int, who: Size, holdup: Holdup, instead: Size }

pub type Household {
  pub readonly home: Apartment,
  pub readonly residents: List<Resident>,
  pub readonly detours: List<Detour> = [],
}
  claim @residents.size == @home.people.size
  // Nobody is left wanting a piece that could never be used.
  claim every resident in @residents { wants_only_usable(resident.agenda, @home.pieces()) }
  claim every who, resident in @residents { is_about_their_errand(resident, who, @home.pieces()) }
  // Nobody waits for, sets off for or sits at a meal that they haven't cooked.
  claim every resident in @residents {
    if resident.activity.errand() is some(errand) { resident.agenda.is_cooked_if_meal(errand) }
  }
  // All that's recorded about a wait names errands and people that there are.
  claim every resident in @residents {
    resident.agenda.blames_only(@residents.size)
      and resident.activity.fits(resident.agenda.errands, @residents.size)
  }
  claim every detour in @detours {
    detour.who < @residents.size
      and detour.fits(@residents[detour.who].agenda.errands, @residents.size)
  }
  // Whoever is in a seat is using that piece.
  claim every who, place in @home.people {
    if place is :seated(item, _) {
      @residents[who].activity is :using(_, used, _) and used == item
    }
  }
  // Nothing is left open: until a piece is stowed, there's somebody who has it.
  claim every index, item in @home.items {
    item.pose == :stowed or any resident in @residents { resident.activity.item() == index }
  }
  claim every method {
    @residents.size == old @residents.size and every who, resident in @residents {
      resident.agenda.errands == (old @residents)[who].agenda.errands
    }
  }

pub spec fn Detour.fits(self, errands: [Errand], headcount: Int) -> Bool {
  @holdup.fits(errands, headcount) and @instead < errands.size
}

spec fn wants_only_usable(agenda: Agenda, pieces: [Piece]) -> Bool {
  every index, errand in agenda.errands {
    if agenda.outcomes[index] is :pending(_) and errand.furniture is some(kind) {
      is_usable(pieces, kind)
    }
  }
}

// They only busy themselves with the piece that their errand calls for.
spec fn is_about_their_errand(resident: Resident, who: Size, pieces: [Piece]) -> Bool {
  errands = resident.agenda.errands
  match resident.activity {
    :idle | :waiting(_) => true
    :heading(errand, plan, _) => plan.who == who and calls_for(errands, errand, pieces, plan.item)
    :using(errand, item, _) | :stowing(errand, item) => calls_for(errands, errand, pieces, item)
    :leaving(errand) | :away(errand, _) =>
      errand < errands.size and errands[errand].furniture is none
  }
}

spec fn calls_for(errands: [Errand], errand: Size, pieces: [Piece], item: Size) -> Bool {
  errand < errands.size and item < pieces.size and errands[errand].furniture == pieces[item].kind()
}

pub fn Household.new(layout: Layout, schedules: [List<Errand>]) -> Household {
  claim result.residents.size == schedules.size

  Household {
    home: Apartment(layout, schedules.size),
    residents: schedules.map(schedule => Resident { agenda: Agenda(schedule, layout) }),
  }
}

// Everyone chooses before anyone acts, so that a piece is left open for whoever wants it next.
pub fn Household.live_through(edit self, minute: Minute) {
  claim never panics

  for index in 0..@home.items.size { @home.turn_hinge(index) }
  for who in 0..@residents.size { @catch_up(who, minute) }
  for who in 0..@residents.size {
    if @residents[who].activity.is_free() { @choose(who, minute) }
  }

  var wishes = List.filled(@residents.size, Wish.stay)
  for who in 0..@residents.size { wishes[who] = @act(who, minute) }
  for who in 0..@residents.size {
    if @residents[who].activity.is_free() { wishes[who] = @make_room(who, wishes) }
  }

  walking.take_steps(edit @home, wishes)
}

// The next minute at which something falls due, is given up or comes to its end.
pub fn Household.next_alarm(self, minute: Minute) -> Minute {
  claim minute == day_length or result > minute

  var alarms = List<Int>()
  for resident in @residents {
    for errand in resident.agenda.errands { alarms.extend([errand.earliest, errand.latest + 1]) }
    if resident.activity is :using(_, _, until) | :away(_, until) { alarms.push(until) }
  }

  min(alarms.filter(alarm => alarm > minute).min() else day_length, day_length)
}

fn Household.plans(self) -> List<Plan> {
  claim every resident in @residents {
    if resident.activity is :heading(_, plan, _) { result.has(plan) }
  }

  claim every plan in result {
    plan.who < @residents.size
      and @residents[plan.who].activity is :heading(_, theirs, _)
      and theirs == plan
  }

  @residents.filter_map(it => if it.activity is :heading(_, plan, _) { some(plan) } else { none })
}

// Ends an activity that's over.
fn Household.catch_up(edit self, who: Size, minute: Minute) {
  require who < @residents.size

  @residents[who].activity = match @residents[who].activity {
    :using(errand, item, _) if @home.people[who] is :standing(_) => :stowing(errand, item)
    :stowing(_, item) if @home.items[item].pose == :stowed => :idle
    :away(_, until) if minute >= until => :idle
    else => return
  }
}
