// How people get past each other on a small floor.
import ../rules/apartment { Apartment }
import ../rules/floor { Square, door, neighbors }
import ../rules/routes { reachable }
import ./plans { Plan }

// What someone wants their feet to do this minute. Those who stay will let others squeeze past,
// unless they have their hands full.
pub type Wish = stay | hands_full | step(Square)

pub fn toward(home: Apartment, who: Size, goal: Square) -> Wish {
  require who < home.people.size

  here = home.people[who].square() else return :step(door)
  if routes.step_toward(home.blocked(), here, goal) is some(next) { :step(next) } else { :stay }
}

// Gets up on a side that has a way out, and if possible one that nobody else needs.
pub fn off_seat(home: Apartment, all_plans: [Plan], seat: Square) -> Wish {
  proved require any place in home.people { place is :seated(_, square) and square == seat }
  claim never panics

  // Their path to the door starts with a clear square beside the seat.
  proof routes.one_step_back(apartment.covered(home.items), door, seat)
  spoken_for = plans.spoken_for(home, all_plans)
  exit = plans.open_floor(home.blocked())
    .filter(square => neighbors(seat).has(square))
    .min_by(square => (spoken_for.has(square), home.person_on(square) is not none))

  :step(exit else panic("everyone has a path to the door"))
}

// The nearest square where someone with nothing to do would be in nobody's way.
pub fn quiet_spot(home: Apartment, all_plans: [Plan], from: Square, needed: [Square]) -> Square? {
  clear = plans.open_floor(plans.spoken_for(home, all_plans))
  reachable(home.blocked(), from).first_where(
    square => square != door
      and clear.has(square)
      and not needed.has(square)
      and not all_plans.any(plan => plan.stand == square)
  )
}

// Moves everyone who can by one square.
pub fn take_steps(edit home: Apartment, wishes: [Wish]) {
  require wishes.size == home.people.size
  claim never panics

  // Walking moves no furniture, and puts nobody in a seat.
  claim home.items == old home.items and home.people.size == old home.people.size
  claim every who, place in home.people { place == (old home.people)[who] or place is :standing(_) }

  var has_moved = List.filled(wishes.size, false)
  for who, wish in wishes {
    :step(to) = wish else continue
    if has_moved[who] { continue }
    other = home.person_on(to) else {
      has_moved[who] = home.walk(who, to)
      continue
    }

    // Someone who's walking on will soon be out of the way, so only the others are passed.
    will_trade = match wishes[other] {
      :stay => true
      :hands_full => false
      :step(_) => is_held_up_by(home, wishes, other, who)
    }

    if will_trade and not has_moved[other] and home.trade_places(who, other) {
      has_moved[who] = true
      has_moved[other] = true
    }
  }
}

// Whether the queue that `first` is in leads to `last`. If `last` is also waiting for `first`, they
// have met head on, or are in a ring of four, and nobody can move unless two of them trade.
fn is_held_up_by(home: Apartment, wishes: [Wish], first: Size, last: Size) -> Bool {
  require first < wishes.size and wishes.size == home.people.size

  var who = first
  for _ in wishes {
    :step(to) = wishes[who] else return false
    who = home.person_on(to) else return false
    if who == last { return true }
  }

  false
}
