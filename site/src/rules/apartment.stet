// The apartment at one moment: where everyone is, and what's open. The page's three rules are
// claims on this type, and only the methods here can change one. So whatever the residents decide
// to try, they can't break them.
import ./floor { Square, are_neighbors, door }
import ./furniture { Kind, Piece }
import ./layout { Layout, are_apart, overlap }
import ./routes { has_route, reachable }

// How many minutes a piece takes to open or to close.
pub const hinge_minutes = 4

pub type Progress = Int where 1 <= it <= hinge_minutes
pub type Pose = stowed | opening(Progress) | open | closing(Progress)

pub data Item { piece: Piece, pose: Pose }

// A piece holds all that it will sweep from the moment that it starts to open, and holds its
// working shape until it's fully closed.
pub fn Item.held(self) -> [Square] {
  // It holds no more than it needs, so the mattress only has its spring square as it opens.
  claim if @pose == :stowed { result == @piece.stored }
  claim if @pose is :open | :closing(_) { result == @piece.working }
  claim every square in result { @piece.sweep.has(square) }
  claim every square in @piece.stored { result.has(square) }
  claim if @pose != :stowed {
    every square in @piece.working { result.has(square) }
  }

  claim if @pose is :opening(_) {
    every square in @piece.sweep { result.has(square) }
  }

  match @pose {
    :stowed => @piece.stored
    :opening(_) => @piece.sweep
    :open | :closing(_) => @piece.working
  }
}

// Someone who's seated is using that item, whether they sit, stand or lie in it.
pub type Place = hall | standing(Square) | seated(item: Size, seat: Square)

pub fn Place.square(self) -> Square? {
  match self {
    :hall => none
    :standing(square) | :seated(_, square) => square
  }
}

pub type Apartment { pub readonly items: List<Item>, pub readonly people: List<Place> }
  // No square holds two pieces, two people, or a piece and someone who isn't using it.
  claim every i, a in @items {
    every j, b in @items { i == j or are_apart(a.held(), b.held()) }
  }
  claim every i, a in @people {
    every j, b in @people { i == j or a.square() is none or a.square() != b.square() }
  }
  claim every place in @people {
    if place is :standing(square) { not covered(@items).has(square) }
  }
  // Everyone has a path to the door.
  claim all_can_leave(@people, covered(@items))
  claim not covered(@items).has(door)
  // Whatever someone is using is fully open, and no move begins to fold it.
  claim every place in @people {
    if place is :seated(index, seat) {
      index < @items.size and @items[index].pose == :open and @items[index].piece.seats.has(seat)
    }
  }
  claim every method {
    every place in old @people {
      if place is :seated(index, _) { index < @items.size and @items[index].pose == :open }
    }
  }
  // Nobody comes or vanishes, and furniture stays where it was put.
  claim every method {
    @people.size == old @people.size and @pieces() == (old self).pieces()
  }

pub spec fn Apartment.pieces(self) -> [Piece] { @items.map(item => item.piece) }

// Nothing has changed, apart from where one person is.
spec fn only_moved(before: Apartment, after: Apartment, who: Size) -> Bool {
  after.items == before.items
    and after.people.size == before.people.size
    and every i, place in before.people { i == who or after.people[i] == place }
}

// Nothing has changed, apart from how far one piece is open.
spec fn only_hinged(before: Apartment, after: Apartment, index: Size) -> Bool {
  after.people == before.people
    and after.pieces() == before.pieces()
    and every i, item in before.items { i == index or after.items[i] == item }
}

spec fn is_vacant(people: [Place], square: Square) -> Bool {
  every place in people { place.square() != square }
}

pub spec fn covered(items: [Item]) -> [Square] { items.flat_map(item => item.held()) }

spec fn all_can_leave(people: [Place], blocked: [Square]) -> Bool {
  every place in people {
    if place.square() is some(square) { has_route(blocked, door, square) }
  }
}

// A day starts with everything stowed and everyone out.
pub fn Apartment.new(layout: Layout, headcount: Size) -> Apartment {
  claim result.people.size == headcount and every place in result.people { place == :hall }
  claim result.pieces() == layout.pieces and every item in result.items { item.pose == :stowed }

  Apartment {
    items: layout.pieces.map(piece => Item { piece, pose: :stowed }),
    people: List.filled(headcount, Place.hall),
  }
}

// The squares that furniture holds.
pub fn Apartment.blocked(self) -> List<Square> {
  claim result == covered(@items)

  @items.flat_map(item => item.held().list())
}

pub fn Apartment.person_on(self, square: Square) -> Size? {
  claim (result is none) == every place in @people { place.square() != square }
  claim if result is some(who) { who < @people.size and @people[who].square() == square }

  @people.find_where(place => place.square() == square)
}

pub fn Apartment.is_in_use(self, index: Size) -> Bool {
  claim result == any seat: Square { @people.has(:seated(index, seat)) }

  @people.any(place => place is :seated(item, _) and item == index)
}

pub fn Apartment.is_stowed(self, kind: Kind) -> Bool {
  @items.any(item => item.piece.kind() == kind and item.pose == :stowed)
}

// Comes in, takes one step, or gets up from a seat. Returns false if that isn't allowed.
pub fn Apartment.walk(edit self, who: Size, to: Square) -> Bool {
  require who < @people.size

  // It's allowed exactly when the square is one step away, is empty, and has a way out.
  spec is_beside = match (old @people)[who] {
    :hall => to == door
    :standing(from) | :seated(_, from) => are_neighbors(from, to)
  }

  claim result
    == (is_beside
      and is_vacant(old @people, to)
      and not covered(old @items).has(to)
      and has_route(covered(old @items), door, to))
  claim if result { @people[who] == :standing(to) } else { identical(self, old self) }
  claim only_moved(old self, self, who)

  is_one_step = if @people[who].square() is some(from) {
    are_neighbors(from, to)
  } else {
    to == door
  }

  blocked = @blocked()
  if not is_one_step or blocked.has(to) or @person_on(to) is not none { return false }

  // The far side of a seat may be a corner with no way out.
  if not reachable(blocked, door).has(to) { return false }
  @people[who] = :standing(to)
  true
}

// Two people who are standing side by side squeeze past each other.
pub fn Apartment.trade_places(edit self, a: Size, b: Size) -> Bool {
  require a < @people.size and b < @people.size
  claim result
    == ((old @people)[a] is :standing(here)
      and (old @people)[b] is :standing(there)
      and are_neighbors(here, there))
  claim if result {
    @people[a] == (old @people)[b] and @people[b] == (old @people)[a]
  } else {
    identical(self, old self)
  }

  claim @items == old @items
  claim every i, place in old @people { i == a or i == b or @people[i] == place }

  (:standing(first), :standing(second)) = (@people[a], @people[b]) else return false
  if not are_neighbors(first, second) { return false }
  @people[a] = :standing(second)
  @people[b] = :standing(first)
  true
}

// Steps from the doormat into the hall.
pub fn Apartment.go_out(edit self, who: Size) -> Bool {
  require who < @people.size
  claim result == ((old @people)[who] == :standing(door))
  claim if result { @people[who] == :hall } else { identical(self, old self) }
  claim only_moved(old self, self, who)

  if @people[who] != :standing(door) { return false }
  @people[who] = :hall
  true
}

// Steps onto an empty seat of an open item, from beside it.
pub fn Apartment.sit(edit self, who: Size, index: Size, seat: Square) -> Bool {
  require who < @people.size and index < @items.size
  claim result
    == ((old @people)[who] is :standing(here)
      and are_neighbors(here, seat)
      and (old @items)[index].pose == :open
      and (old @items)[index].piece.seats.has(seat)
      and is_vacant(old @people, seat))
  claim if result { @people[who] == :seated(index, seat) } else { identical(self, old self) }
  claim only_moved(old self, self, who)

  :standing(from) = @people[who] else return false
  item = @items[index]
  if item.pose != :open or not item.piece.seats.has(seat) { return false }
  if not are_neighbors(from, seat) or @person_on(seat) is not none { return false }
  proof routes.one_step_further(covered(@items), door, from, seat)
  @people[who] = :seated(index, seat)
  true
}

pub type Refusal =
  | not_stowed
  | furniture_there(item: Size)
  | person_there(who: Size)
  | cuts_off(who: Size)

pub spec fn Apartment.is_clear_of_furniture(self, index: Size) -> Bool {
  index < @items.size and every i, other in @items {
    i == index or are_apart(other.held(), @items[index].piece.sweep)
  }
}

// If the item opened now, it would strike this person or leave them no path to the door.
pub spec fn Apartment.is_in_the_way(self, who: Size, index: Size) -> Bool {
  who < @people.size
    and index < @items.size
    and @people[who].square() is some(square)
    and (@items[index].piece.sweep.has(square)
      or not has_route(covered(@items) + @items[index].piece.sweep, door, square))
}

// Starts to open an item, or says why it can't be opened.
pub fn Apartment.unfold(edit self, index: Size) -> Refusal? {
  require index < @items.size

  // It opens exactly when all that it would sweep is clear, and everyone would keep a way out.
  spec sweep = (old @items)[index].piece.sweep
  spec is_clear = (old self).is_clear_of_furniture(index) and every place in old @people {
    if place.square() is some(square) { not sweep.has(square) }
  }

  claim (result is none)
    == ((old @items)[index].pose == :stowed
      and is_clear
      and all_can_leave(old @people, covered(old @items) + sweep))
  claim if result is none { @items[index].pose == :opening(1) } else { identical(self, old self) }
  claim only_hinged(old self, self, index)

  // The reason that's given is true, and a person is only named if furniture isn't in the way too.
  claim match result {
    some(:not_stowed) => (old @items)[index].pose != :stowed
    some(:furniture_there(_)) => not (old self).is_clear_of_furniture(index)
    some(:person_there(who) | :cuts_off(who)) => (old @items)[index].pose == :stowed
      and (old self).is_clear_of_furniture(index)
      and (old self).is_in_the_way(who, index)
    none => true
  }

  if @refusal_to_unfold(index) is some(refusal) { return refusal }
  spec before = covered(@items) + sweep
  @items[index].pose = :opening(1)
  proof routes.clearing_keeps_routes(before, covered(@items), door)
  none
}

fn Apartment.refusal_to_unfold(self, index: Size) -> Refusal? {
  require index < @items.size

  if @items[index].pose != :stowed { return :not_stowed }
  sweep = @items[index].piece.sweep
  for i, other in @items {
    if i != index and overlap(other.held(), sweep) { return :furniture_there(i) }
  }

  within_reach = reachable(@blocked() + sweep, door)
  for who, place in @people {
    square = place.square() else continue
    if sweep.has(square) { return :person_there(who) }
    if not within_reach.has(square) { return :cuts_off(who) }
  }

  none
}

// Starts to close an item. Returns false if it isn't open, or if someone is using it.
pub fn Apartment.fold(edit self, index: Size) -> Bool {
  require index < @items.size
  claim result == ((old @items)[index].pose == :open and not (old self).is_in_use(index))
  claim if result { @items[index].pose == :closing(1) } else { identical(self, old self) }
  claim only_hinged(old self, self, index)

  if @items[index].pose != :open or @is_in_use(index) { return false }
  @items[index].pose = :closing(1)
  true
}

// Moves an item that's opening or closing on by a minute.
pub fn Apartment.turn_hinge(edit self, index: Size) {
  require index < @items.size

  // Each way takes four minutes, and nothing starts to move by itself.
  claim match (old @items)[index].pose {
    :opening(4) => @items[index].pose == :open
    :closing(4) => @items[index].pose == :stowed
    :opening(done) => @items[index].pose is :opening(now) and now == done + 1
    :closing(done) => @items[index].pose is :closing(now) and now == done + 1
    :stowed | :open => identical(self, old self)
  }

  claim only_hinged(old self, self, index)

  spec before = covered(@items)
  @items[index].pose = match @items[index].pose {
    :opening(done) => if done < hinge_minutes { :opening(done + 1) } else { :open }
    :closing(done) => if done < hinge_minutes { :closing(done + 1) } else { :stowed }
    else => return
  }

  proof routes.clearing_keeps_routes(before, covered(@items), door)
}

// The harm itself, said without `held`: nothing that's unfolding passes over a person, or over any
// part of another piece that's out.
pub proof fn nothing_is_struck(home: Apartment, index: Size, square: Square) {
  require index < home.items.size and home.items[index].pose is :opening(_)
  require home.items[index].piece.sweep.has(square)
  claim every place in home.people { place.square() != square }
  claim every i, other in home.items {
    i == index
      or not (if other.pose == :stowed { other.piece.stored } else { other.piece.working }).has(
        square
      )
  }
}
