// How a resident works out whether a piece can be used now. A plan allows for the plans that others
// have already made, so two people never set off to open things over the same floor.
import ../rules/apartment { Apartment }
import ../rules/floor { Square, door, neighbors }
import ../rules/furniture { Kind }
import ../rules/layout { Layout }
import ../rules/routes { reachable }

// Someone is on their way to `stand`, where they'll open the item and step onto `seat`.
pub data Plan { who: Size, item: Size, seat: Square, stand: Square }

pub type Obstacle =
  | taken
  | floor_held(item: Size, squares: List<Square>)
  | stand_held(who: Size, square: Square)
  | way_blocked(item: Size)
  | would_trap(who: Size, square: Square)
  | walled_in

// The squares that an item holds now, or is about to.
fn area_of(home: Apartment, plans: [Plan], index: Size) -> List<Square> {
  item = home.items[index]
  is_about_to_open = item.pose == :stowed and plans.any(plan => plan.item == index)
  if is_about_to_open { item.piece.sweep } else { item.held().list() }
}

// What furniture will hold once everyone has carried out their plans.
pub fn spoken_for(home: Apartment, plans: [Plan]) -> List<Square> {
  var squares = List<Square>()
  for index in 0..home.items.size { squares.append(area_of(home, plans, index)) }
  squares
}

// The clear squares that have a route to the door.
pub fn open_floor(blocked: [Square]) -> List<Square> {
  reachable(blocked, door).filter(square => not blocked.has(square))
}

// Fails with the Obstacle that's in the way.
pub fn make(home: Apartment, plans: [Plan], who: Size, index: Size) -> Plan {
  item = home.items[index]
  seats = item.piece.seats.filter(
    seat => not home.people.has(:seated(index, seat))
      and not plans.any(plan => plan.seat == seat and plan.item == index)
  )
  if seats.is_empty() or item.pose is :closing(_) { fail Obstacle.taken }

  needed = if item.pose == :open { item.piece.working } else { item.piece.sweep }
  check_floor(home, plans, index, needed)

  blocked = spoken_for(home, plans) + needed
  ways = ways_in(seats, blocked)
  if ways.is_empty() { fail what_blocks_the_way(home, plans, seats, needed) }
  check_nobody_is_trapped(home, plans, blocked)

  for (seat, stand) in ways {
    if not plans.any(plan => plan.stand == stand) { return Plan { who, item: index, seat, stand } }
  }

  (_, stand) = ways[0]
  rival =
    plans.first_where(plan => plan.stand == stand) else panic("someone is going to stand there")
  fail if rival.item == index { Obstacle.taken } else { Obstacle.stand_held(rival.who, stand) }
}

fn check_floor(home: Apartment, plans: [Plan], index: Size, needed: [Square]) {
  for other in 0..home.items.size {
    if other == index { continue }
    shared = area_of(home, plans, other).filter(square => needed.has(square))
    if not shared.is_empty() { fail Obstacle.floor_held(other, shared) }
  }

  for plan in plans {
    if needed.has(plan.stand) { fail Obstacle.stand_held(plan.who, plan.stand) }
  }
}

// Each seat, with a square beside it to stand on. Those nearest the door come first.
fn ways_in(seats: [Square], blocked: [Square]) -> List<(Square, Square)> {
  open_floor(blocked).flat_map(
    stand => neighbors(stand).filter(square => seats.has(square)).map(seat => (seat, stand))
  )
}

// Imagines the open pieces put away one by one, and blames the one that clears a way.
fn what_blocks_the_way(
  home: Apartment,
  plans: [Plan],
  seats: [Square],
  needed: [Square],
) -> Obstacle {
  var blocked = spoken_for(home, plans) + needed
  for index, item in home.items {
    area = area_of(home, plans, index)
    blocked.retain(
      square => needed.has(square) or item.piece.stored.has(square) or not area.has(square)
    )
    if not ways_in(seats, blocked).is_empty() { return :way_blocked(index) }
  }

  :walled_in
}

// People who are only standing about will move, so this looks at those who can't.
fn check_nobody_is_trapped(home: Apartment, plans: [Plan], blocked: [Square]) {
  within_reach = reachable(blocked, door)
  for who, place in home.people {
    if place is :seated(_, seat) and not within_reach.has(seat) {
      fail Obstacle.would_trap(who, seat)
    }
  }

  for plan in plans {
    if not within_reach.has(plan.stand) { fail Obstacle.would_trap(plan.who, plan.stand) }
  }
}

// Why a piece couldn't be used even by someone who had the apartment to themselves.
pub type Fault = not_placed | hits(Kind) | no_way_in

pub fn fault_of(layout: Layout, kind: Kind) -> Fault? {
  index = layout.pieces.find_where(piece => piece.kind() == kind) else return :not_placed
  _ = make(Apartment(layout, 1), [], 0, index) catch obstacle {
    if obstacle is :floor_held(other, _) { return :hits(layout.pieces[other].kind()) }
    return :no_way_in
  }

  none
}
