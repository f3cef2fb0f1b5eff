// What it means that a piece can be used, for the claims in plans.stet. None of this runs, and it
// has to stay apart from the planner that it judges.
import ../rules/apartment { Apartment }
import ../rules/floor { Square, are_neighbors, door }
import ../rules/furniture { Kind, Piece }
import ../rules/layout { are_apart }
import ../rules/routes { has_route }
import ./plans { Obstacle, Plan }

// An item is out from when someone sets off for it until it's fully stowed.
pub spec fn is_out(home: Apartment, plans: [Plan], index: Int) -> Bool {
  0 <= index < home.items.size
    and (home.items[index].pose != :stowed or any plan in plans { plan.item == index })
}

// A piece only has its spring square on the way open.
pub spec fn floor_of(home: Apartment, plans: [Plan], index: Int) -> [Square] {
  require 0 <= index < home.items.size

  piece = home.items[index].piece
  if not is_out(home, plans, index) { return piece.stored }
  if home.items[index].pose is :stowed | :opening(_) { piece.sweep } else { piece.working }
}

pub spec fn all_floor(home: Apartment, plans: [Plan]) -> [Square] {
  range_list(0, home.items.size).flat_map(index => floor_of(home, plans, index))
}

pub spec fn floor_needed(home: Apartment, index: Size) -> [Square] {
  require index < home.items.size

  item = home.items[index]
  if item.pose == :open { item.piece.working } else { item.piece.sweep }
}

// No other piece has any of the floor, and nobody is on their way to stand on it.
pub spec fn is_floor_free(home: Apartment, plans: [Plan], index: Size, needed: [Square]) -> Bool {
  (every other in 0..home.items.size {
    other == index or are_apart(floor_of(home, plans, other), needed)
  }) and every plan in plans { not needed.has(plan.stand) }
}

// Those who are seated keep a path to the door, and so do the squares that others are making for.
pub spec fn traps_nobody(home: Apartment, plans: [Plan], blocked: [Square]) -> Bool {
  (every place in home.people {
    if place is :seated(_, seat) { has_route(blocked, door, seat) }
  }) and every plan in plans { has_route(blocked, door, plan.stand) }
}

pub spec fn is_way_in(seat: Square, stand: Square, blocked: [Square]) -> Bool {
  are_neighbors(stand, seat) and not blocked.has(stand) and has_route(blocked, door, stand)
}

pub spec fn has_way_in(seats: [Square], blocked: [Square]) -> Bool {
  any seat in seats {
    any stand: Square { is_way_in(seat, stand, blocked) }
  }
}

pub proof fn clearing_keeps_ways(seats: [Square], before: [Square], after: [Square]) {
  require every square in after { before.has(square) }
  claim if has_way_in(seats, before) { has_way_in(seats, after) }

  routes.clearing_keeps_routes(before, after, door)
}

pub spec fn is_spare(home: Apartment, plans: [Plan], index: Size, seat: Square) -> Bool {
  not home.people.has(:seated(index, seat))
    and every plan in plans { plan.item != index or plan.seat != seat }
}

// Nobody has the seat or the square beside it, and they can be walked to once the item is open.
pub spec fn is_on_offer(
  home: Apartment,
  plans: [Plan],
  index: Size,
  seat: Square,
  stand: Square,
) -> Bool {
  require index < home.items.size

  is_spare(home, plans, index, seat)
    and is_way_in(seat, stand, all_floor(home, plans) + floor_needed(home, index))
    and every plan in plans { plan.stand != stand }
}

// Whether someone could set off for an item now.
pub spec fn is_available(home: Apartment, plans: [Plan], index: Size) -> Bool {
  require index < home.items.size

  needed = floor_needed(home, index)
  home.items[index].pose is not :closing(_)
    and is_floor_free(home, plans, index, needed)
    and traps_nobody(home, plans, all_floor(home, plans) + needed)
    and any seat in home.items[index].piece.seats {
      any stand: Square { is_on_offer(home, plans, index, seat, stand) }
    }
}

// Whatever is named as an obstacle is really there, and of items that hold the floor, is the first.
pub spec fn is_real(home: Apartment, plans: [Plan], index: Size, obstacle: Obstacle) -> Bool {
  require index < home.items.size

  match obstacle {
    :taken => is_out(home, plans, index) or home.items[index].piece.seats.is_empty()
    :floor_held(other, squares) => other < home.items.size
      and other != index
      and not squares.is_empty()
      and (every square in squares {
        floor_of(home, plans, other).has(square) and floor_needed(home, index).has(square)
      })
      and every earlier in 0..other {
        earlier == index or are_apart(floor_of(home, plans, earlier), floor_needed(home, index))
      }
    :stand_held(who, square) => any plan in plans { plan.who == who and plan.stand == square }
    :way_blocked(other) => is_out(home, plans, other)
    :would_trap(who, square) => is_bound_to(home, plans, who, square)
    :walled_in => is_out(home, plans, index) or not can_be_reached(home.pieces(), index)
  }
}

pub spec fn is_bound_to(home: Apartment, plans: [Plan], who: Size, square: Square) -> Bool {
  (who < home.people.size and home.people[who] is :seated(_, seat) and seat == square)
    or any plan in plans { plan.who == who and plan.stand == square }
}

pub spec fn stored_floor(pieces: [Piece]) -> [Square] { pieces.flat_map(piece => piece.stored) }

pub spec fn has_room(pieces: [Piece], index: Size) -> Bool {
  index < pieces.size
    and every i, other in pieces { i == index or are_apart(other.stored, pieces[index].sweep) }
}

pub spec fn is_stored_in_the_way(pieces: [Piece], other: Kind, kind: Kind) -> Bool {
  other != kind and any a in pieces {
    any b in pieces {
      a.kind() == other and b.kind() == kind and not are_apart(a.stored, b.sweep)
    }
  }
}

pub spec fn can_be_reached(pieces: [Piece], index: Size) -> Bool {
  index < pieces.size
    and has_way_in(pieces[index].seats, stored_floor(pieces) + pieces[index].sweep)
}

// With everything else stowed, it has room to unfold, and there's then a path to one of its seats.
pub spec fn is_usable(pieces: [Piece], kind: Kind) -> Bool {
  (any piece in pieces { piece.kind() == kind }) and every index, piece in pieces {
    piece.kind() != kind or (has_room(pieces, index) and can_be_reached(pieces, index))
  }
}
