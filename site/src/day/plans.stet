// How a resident works out whether a piece can be used now. A plan allows for the plans that others
// have already made, so two people never set off to open things over the same floor.
import ../rules/apartment { Apartment }
import ../rules/floor { Square, are_neighbors, door, neighbors }
import ../rules/furniture { Kind }
import ../rules/layout { Layout }
import ../rules/routes { has_route, reachable }
import ./usable {
  all_floor, clearing_keeps_ways, floor_needed, floor_of, has_way_in, is_available, is_bound_to,
  is_floor_free, is_on_offer, is_out, is_real, is_stored_in_the_way, is_usable, is_way_in,
  stored_floor, traps_nobody,
}

// Someone is on their way to `stand`, where they'll open the item and step onto `seat`.
pub data Plan { who: Size, item: Size, seat: Square, stand: Square }

pub type Obstacle =
  | taken
  | floor_held(item: Size, squares: List<Square>)
  | stand_held(who: Size, square: Square)
  | way_blocked(item: Size)
  | would_trap(who: Size, square: Square)
  | walled_in

// The squares that an item holds now, or is about to.
fn area_of(home: Apartment, plans: [Plan], index: Size) -> List<Square> {
  require index < home.items.size
  claim result == floor_of(home, plans, index)

  item = home.items[index]
  is_about_to_open = item.pose == :stowed and plans.any(plan => plan.item == index)
  if is_about_to_open { item.piece.sweep } else { item.held().list() }
}

// What furniture will hold once everyone has carried out their plans.
pub fn spoken_for(home: Apartment, plans: [Plan]) -> List<Square> {
  claim result == all_floor(home, plans)

  var squares = List<Square>()
  for index in 0..home.items.size { squares.append(area_of(home, plans, index)) }
  squares
}

// The clear squares that have a route to the door.
pub fn open_floor(blocked: [Square]) -> List<Square> {
  claim every square: Square {
    result.has(square) == (has_route(blocked, door, square) and not blocked.has(square))
  }

  reachable(blocked, door).filter(square => not blocked.has(square))
}

// Fails with the Obstacle that's in the way.
pub fn make(home: Apartment, plans: [Plan], who: Size, index: Size) -> Plan {
  require index < home.items.size
  claim never panics

  // Nobody is kept from a piece that they could use, or sent to one that they can't.
  claim succeeds == is_available(home, plans, index)
  claim if fails obstacle { is_real(home, plans, index, obstacle) }
  claim if succeeds {
    result.who == who
      and result.item == index
      and home.items[index].piece.seats.has(result.seat)
      and is_on_offer(home, plans, index, result.seat, result.stand)
  }

  item = home.items[index]
  seats = item.piece.seats.filter(
    seat => not home.people.has(:seated(index, seat))
      and not plans.any(plan => plan.seat == seat and plan.item == index)
  )

  if seats.is_empty() or item.pose is :closing(_) { fail Obstacle.taken }

  needed = if item.pose == :open { item.piece.working } else { item.piece.sweep }
  check_floor(home, plans, index, needed)

  blocked = spoken_for(home, plans) + needed
  ways = ways_in(seats, blocked)
  if ways.is_empty() { fail what_blocks_the_way(home, plans, seats, needed) }
  check_nobody_is_trapped(home, plans, blocked)

  for at, (seat, stand) in ways {
    invariant every way in ways[..at] {
      any plan in plans { plan.stand == way.1 }
    }

    if not plans.any(plan => plan.stand == stand) { return Plan { who, item: index, seat, stand } }
  }

  (_, stand) = ways[0]
  rival =
    plans.first_where(plan => plan.stand == stand) else panic("someone is going to stand there")
  fail if rival.item == index { Obstacle.taken } else { Obstacle.stand_held(rival.who, stand) }
}

fn check_floor(home: Apartment, plans: [Plan], index: Size, needed: [Square]) {
  proved require index < home.items.size and needed == floor_needed(home, index)
  claim succeeds == is_floor_free(home, plans, index, needed)
  claim if fails obstacle { is_real(home, plans, index, obstacle) }

  for other in 0..home.items.size {
    if other == index { continue }
    shared = area_of(home, plans, other).filter(square => needed.has(square))
    if not shared.is_empty() { fail Obstacle.floor_held(other, shared) }
  }

  for plan in plans {
    if needed.has(plan.stand) { fail Obstacle.stand_held(plan.who, plan.stand) }
  }
}

// Each seat, with a square beside it to stand on. Those nearest the door come first.
fn ways_in(seats: [Square], blocked: [Square]) -> List<(Square, Square)> {
  claim every way in result { seats.has(way.0) and is_way_in(way.0, way.1, blocked) }
  claim every seat in seats {
    every stand: Square {
      if is_way_in(seat, stand, blocked) { result.has((seat, stand)) }
    }
  }

  claim result.is_empty() == not has_way_in(seats, blocked)

  var ways = List<(Square, Square)>()
  clear = open_floor(blocked)
  for at, stand in clear {
    invariant every i in 0..at {
      every seat in seats {
        if are_neighbors(clear[i], seat) { ways.has((seat, clear[i])) }
      }
    }

    around = neighbors(stand)
    for side, seat in around {
      invariant every i in 0..side {
        if seats.has(around[i]) { ways.has((around[i], stand)) }
      }

      if seats.has(seat) { ways.push((seat, stand)) }
    }
  }

  ways
}

// Imagines the open pieces put away one by one, in order, and blames the one that clears a way.
fn what_blocks_the_way(
  home: Apartment,
  plans: [Plan],
  seats: [Square],
  needed: [Square],
) -> Obstacle {
  proved require not has_way_in(seats, all_floor(home, plans) + needed)
  claim match result {
    :way_blocked(item) => is_out(home, plans, item)
    :walled_in => not has_way_in(seats, stored_floor(home.pieces()) + needed)
    else => false
  }

  var blocked = spoken_for(home, plans) + needed
  for index, item in home.items {
    invariant not has_way_in(seats, blocked)
    invariant every square in blocked {
      needed.has(square)
        or (any i in 0..index { home.items[i].piece.stored.has(square) })
        or any i in index..home.items.size { floor_of(home, plans, i).has(square) }
    }

    spec before = blocked
    area = area_of(home, plans, index)
    blocked.retain(
      square => needed.has(square) or item.piece.stored.has(square) or not area.has(square)
    )

    // Putting away what isn't out clears nothing, so such a piece is never blamed.
    proof if not is_out(home, plans, index) { clearing_keeps_ways(seats, blocked, before) }
    if not ways_in(seats, blocked).is_empty() { return :way_blocked(index) }
  }

  proof clearing_keeps_ways(seats, stored_floor(home.pieces()) + needed, blocked)
  :walled_in
}

// People who are only standing about will move, so this looks at those who can't.
fn check_nobody_is_trapped(home: Apartment, plans: [Plan], blocked: [Square]) {
  claim succeeds == traps_nobody(home, plans, blocked)
  claim if fails obstacle {
    obstacle is :would_trap(who, square) and is_bound_to(home, plans, who, square)
  }

  within_reach = reachable(blocked, door)
  for who, place in home.people {
    if place is :seated(_, seat) and not within_reach.has(seat) {
      fail Obstacle.would_trap(who, seat)
    }
  }

  for plan in plans {
    if not within_reach.has(plan.stand) { fail Obstacle.would_trap(plan.who, plan.stand) }
  }
}

// Why a piece couldn't be used even by someone who had the apartment to themselves.
pub type Fault = not_placed | hits(Kind) | no_way_in

pub fn fault_of(layout: Layout, kind: Kind) -> Fault? {
  claim never panics
  claim (result is none) == is_usable(layout.pieces, kind)
  claim (result == :not_placed) == every piece in layout.pieces { piece.kind() != kind }

  // Of the pieces that are stored in its way, the first kind is named.
  claim if result is some(:hits(named)) {
    is_stored_in_the_way(layout.pieces, named, kind) and every other: Kind {
      Int(other) >= Int(named) or not is_stored_in_the_way(layout.pieces, other, kind)
    }
  }

  index = layout.pieces.find_where(piece => piece.kind() == kind) else return :not_placed
  home = Apartment(layout, 1)

  // In an empty home the furniture has just its stored squares, so the same ways lead in.
  spec sweep = layout.pieces[index].sweep
  prove every i in 0..home.items.size { floor_of(home, [], i) == layout.pieces[i].stored }
  prove every square in stored_floor(layout.pieces) { all_floor(home, []).has(square) }
  prove every square in all_floor(home, []) { stored_floor(layout.pieces).has(square) }
  proof clearing_keeps_ways(
    layout.pieces[index].seats,
    all_floor(home, []) + sweep,
    stored_floor(layout.pieces) + sweep,
  )
  proof clearing_keeps_ways(
    layout.pieces[index].seats,
    stored_floor(layout.pieces) + sweep,
    all_floor(home, []) + sweep,
  )

  _ = make(home, [], 0, index) catch obstacle {
    if obstacle is :floor_held(other, squares) {
      prove layout.pieces[other].stored.has(squares[0]) and sweep.has(squares[0])
      return :hits(layout.pieces[other].kind())
    }

    return :no_way_in
  }

  none
}
