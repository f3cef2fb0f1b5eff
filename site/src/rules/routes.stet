// Where someone can walk, when some of the squares are blocked.
import ./floor { Square, are_neighbors, neighbors }

pub spec data Route { squares: List<Square> }

// A route goes from neighbor to neighbor. Its two ends may be blocked, since either may be a seat,
// but nothing in between is.
pub spec fn is_route(route: Route, blocked: [Square], from: Square, to: Square) -> Bool {
  squares = route.squares
  squares.size > 0
    and squares[0] == from
    and squares[squares.size - 1] == to
    and (every i in 1..squares.size { are_neighbors(squares[i - 1], squares[i]) })
    and (every i in 1..squares.size - 1 { not blocked.has(squares[i]) })
}

pub spec fn has_route(blocked: [Square], from: Square, to: Square) -> Bool {
  any route: Route { is_route(route, blocked, from, to) }
}

// Every square that there's a route to, with the nearest first.
pub fn reachable(blocked: [Square], from: Square) -> List<Square> {
  claim every to: Square { result.has(to) == has_route(blocked, from, to) }
  claim terminates

  proof route_to_itself(blocked, from)
  var found: List<Square> = [from], done: Size = 0
  while done < found.size {
    invariant every square in found { has_route(blocked, from, square) }
    invariant every i in 0..done { leads_only_to(found, blocked, from, found[i]) }
    decreases floor.square_count - done

    // No square is found twice, so the search runs out of them.
    proof pigeonhole_in_range(found, square => Int(square), 0, floor.square_count)

    here = found[done]
    if here == from or not blocked.has(here) {
      around = neighbors(here)
      for at, next in around {
        invariant every i in 0..at { found.has(around[i]) }

        proof one_step_further(blocked, from, here, next)
        if not found.has(next) { found.push(next) }
      }
    }

    done += 1
  }

  // What was found leads nowhere else, so every route ends inside it.
  prove every route: Route {
    every to: Square {
      if is_route(route, blocked, from, to) { found.has(to) }
    }
  } by {
    stays_within(found, route, blocked, from)
  }

  found
}

// The first step of a shortest walk, or none if there's no way there or no need to move.
pub fn step_toward(blocked: [Square], from: Square, to: Square) -> Square? {
  claim if result is some(next) { are_neighbors(from, next) and not blocked.has(next) }

  if from == to { return none }
  reachable(blocked, to)
    .first_where(square => are_neighbors(from, square) and not blocked.has(square))
}

// Clearing squares never takes a route away.
pub proof fn clearing_keeps_routes(before: [Square], after: [Square], from: Square) {
  require every square in after { before.has(square) }
  claim every to: Square {
    if has_route(before, from, to) { has_route(after, from, to) }
  }
}

// A route that goes anywhere arrives from a neighbor, which is clear unless it's the start.
pub proof fn one_step_back(blocked: [Square], from: Square, to: Square) {
  require has_route(blocked, from, to) and from != to
  claim any here: Square {
    are_neighbors(here, to)
      and has_route(blocked, from, here)
      and (here == from or not blocked.has(here))
  }

  prove every route: Route {
    if is_route(route, blocked, from, to) {
      any here: Square {
        are_neighbors(here, to)
          and has_route(blocked, from, here)
          and (here == from or not blocked.has(here))
      }
    }
  } by {
    spec last = route.squares.size - 1
    prove is_route(Route { squares: route.squares[..last] }, blocked, from, route.squares[last - 1])
  }
}

spec fn leads_only_to(found: [Square], blocked: [Square], from: Square, here: Square) -> Bool {
  if here == from or not blocked.has(here) {
    every next: Square {
      if are_neighbors(here, next) { found.has(next) }
    }
  } else {
    true
  }
}

proof fn route_to_itself(blocked: [Square], from: Square) {
  claim has_route(blocked, from, from)

  prove is_route(Route { squares: [from] }, blocked, from, from)
}

pub proof fn one_step_further(blocked: [Square], from: Square, here: Square, next: Square) {
  require has_route(blocked, from, here) and are_neighbors(here, next)
  require here == from or not blocked.has(here)
  claim has_route(blocked, from, next)

  if here == from {
    prove is_route(Route { squares: [from, next] }, blocked, from, next)
  } else {
    prove every route: Route {
      if is_route(route, blocked, from, here) { has_route(blocked, from, next) }
    } by {
      prove is_route(Route { squares: route.squares + [next] }, blocked, from, next)
    }
  }
}

// A route can't leave a set of squares that leads only to itself.
proof fn stays_within(found: [Square], route: Route, blocked: [Square], from: Square) {
  require found.has(from)
  require every square in found { leads_only_to(found, blocked, from, square) }
  claim every to: Square {
    if is_route(route, blocked, from, to) { found.has(to) }
  }
}
