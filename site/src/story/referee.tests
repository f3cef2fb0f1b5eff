// A slow, plain account of when a piece can be used, written from README.md. It shares nothing with
// the planner but the pieces' shapes, and has to stay that way.
import ../day/agenda { Holdup }
import ../day/day { Day }
import ../rules/apartment { Place, Pose }
import ../rules/floor { Square, door }
import ../rules/furniture { Kind, Piece }

const naming_order: List<Kind> = [:futon, :kitchen, :tub, :mattress, :table, :wall_bed, :piano]

// Someone has a piece from when they set off for it until they've stowed it or handed it on.
pub data Interest {
  who: Size,
  item: Size,
  // Both of these are none once they've got up, and `stand` is none once they've sat down.
  seat: Square? = none,
  stand: Square? = none,
}

// What one resident sees as they make up their mind.
pub data Outlook { pieces: List<Piece>, poses: List<Pose>, interests: List<Interest> }

pub fn empty_home(pieces: [Piece]) -> Outlook {
  Outlook { pieces, poses: pieces.map(_ => Pose.stowed), interests: [] }
}

// The hinges have turned, but nobody has moved yet. Those who moved in earlier have already chosen.
pub fn outlook(day: Day, chooser: Size, minute: Int) -> Outlook {
  before = day.home_at(minute - 1)
  var seen = empty_home(before.items.map(item => item.piece))
  if minute > 0 {
    seen.poses = before.items.map(item => a_minute_on(item.pose))
  }

  for who, place in before.people {
    if minute > 0 and carried_over(day, seen, who, place, minute) is some(interest) {
      seen.interests.push(interest)
    } else if who < chooser and newly_chosen(day, who, minute) is some(interest) {
      seen.interests.push(interest)
    }
  }

  seen
}

fn a_minute_on(pose: Pose) -> Pose {
  match pose {
    :opening(4) => :open
    :closing(4) => :stowed
    else => pose
  }
}

fn carried_over(day: Day, seen: Outlook, who: Size, place: Place, minute: Int) -> Interest? {
  if place is :seated(item, seat) { return Interest { who, item, seat } }
  match day.activity_at(who, minute - 1) {
    :heading(_, plan, _) => Interest { who, item: plan.item, seat: plan.seat, stand: plan.stand }
    :using(_, item, _) => Interest { who, item }
    :stowing(_, item) if seen.poses[item] != :stowed => Interest { who, item }
    else => none
  }
}

fn newly_chosen(day: Day, who: Size, minute: Int) -> Interest? {
  // Someone who was already beside an open piece sits down at once.
  if day.home_at(minute).people[who] is :seated(item, seat) {
    return Interest { who, item, seat, stand: day.home_at(minute - 1).people[who].square() }
  }

  :heading(_, plan, _) = day.activity_at(who, minute) else return none
  Interest { who, item: plan.item, seat: plan.seat, stand: plan.stand }
}

pub fn Outlook.index_of(self, kind: Kind) -> Size? {
  @pieces.find_where(piece => piece.kind() == kind)
}

fn Outlook.items_in_order(self) -> List<Size> { naming_order.filter_map(kind => @index_of(kind)) }

// Floor is spoken for as soon as someone sets off. A spring square is only needed on the way open.
fn Outlook.floor_of(self, item: Size) -> List<Square> {
  piece = @pieces[item]
  match @poses[item] {
    :stowed => if @interests.any(it => it.item == item) { piece.sweep } else { piece.stored }
    :opening(_) => piece.sweep
    :open | :closing(_) => piece.working
  }
}

fn Outlook.floor_needed(self, item: Size) -> List<Square> {
  if @poses[item] == :open { @pieces[item].working } else { @pieces[item].sweep }
}

// All the floor that furniture would have with `item` open, and those in `put_away` stowed.
fn Outlook.floor_with(self, item: Size, put_away: [Size]) -> List<Square> {
  var taken = @floor_needed(item)
  for other, piece in @pieces {
    taken.extend(if put_away.has(other) { piece.stored } else { @floor_of(other) })
  }

  taken
}

fn touch(a: Square, b: Square) -> Bool {
  (a - b).abs() == 5 or ((a - b).abs() == 1 and a / 5 == b / 5)
}

// Floods the floor from the door.
fn walkable(taken: [Square]) -> List<Square> {
  var wet: List<Square> = [door]
  loop {
    more = List
      .filled_by(20, square => Square(square))
      .filter(square => not taken.has(square) and not wet.has(square))
      .filter(square => wet.any(other => touch(square, other)))
    if more.is_empty() { return wet }
    wet.append(more)
  }
}

fn has_way_out(square: Square, taken: [Square]) -> Bool {
  walkable(taken).any(other => other == square or touch(other, square))
}

// Whether someone on this square would be struck or shut in if the piece opened, when furniture
// already has the squares in `taken`.
pub fn is_in_harms_way(square: Square, piece: Piece, taken: [Square]) -> Bool {
  piece.sweep.has(square) or not has_way_out(square, piece.sweep + taken)
}

// The clear squares from which someone could get onto a seat that nobody else has.
fn Outlook.ways_in(self, item: Size, put_away: [Size]) -> List<Square> {
  seats = @pieces[item].seats.filter(
    seat => not @interests.any(it => it.item == item and it.seat == seat)
  )
  walkable(@floor_with(item, put_away)).filter(square => seats.any(seat => touch(square, seat)))
}

// Where someone has to be able to get out from.
fn Interest.square(self) -> Square? {
  if @stand is some(stand) { stand } else { @seat }
}

pub fn Outlook.can_use(self, kind: Kind) -> Bool {
  item = @index_of(kind) else return false
  if @poses[item] is :closing(_) { return false }
  needed = @floor_needed(item)
  for other in 0..@pieces.size {
    if other != item and @floor_of(other).any(square => needed.has(square)) { return false }
  }

  for interest in @interests {
    square = interest.square() else continue
    if interest.stand == square and needed.has(square) { return false }
    if not has_way_out(square, @floor_with(item, [])) { return false }
  }

  @ways_in(item, []).any(square => not @interests.any(it => it.stand == square))
}

// Whether the person who's named really is in the way of `wanted`, and in the way that's said.
pub fn Outlook.is_fair(self, wanted: Kind, holdup: Holdup) -> Bool {
  :taken(kind) | :floor_held(kind) | :way_blocked(kind) | :would_trap(kind) =
    holdup.cause else return false
  (some(item), some(theirs)) = (@index_of(wanted), @index_of(kind)) else return false
  blamed =
    @interests.first_where(it => it.who == holdup.other and it.item == theirs) else return false

  // Unless it's about a square of their own, the first of the piece's users answers for it. Someone
  // who has got up only does if nobody else has taken it on.
  keepers = @interests.filter(it => it.item == theirs)
  is_their_square = holdup.cause is :floor_held(_) | :would_trap(_)
    and blamed.square() is some(own)
    and holdup.squares == [own]
  if not is_their_square and keepers.min_by(it => (it.seat is none, it.who)) != blamed {
    return false
  }

  needed = @floor_needed(item)
  first_holder = @items_in_order()
    .first_where(other => other != item and @floor_of(other).any(square => needed.has(square)))

  match holdup.cause {
    :taken(_) => theirs == item and (blamed.seat is not none or @poses[item] is :closing(_))
    :floor_held(_) => if blamed.stand is some(stand) and holdup.squares == [stand] {
      first_holder is none and (needed.has(stand) or @ways_in(item, []).has(stand))
    } else {
      shared = @floor_of(theirs).filter(square => needed.has(square))
      first_holder == theirs and holdup.squares.sorted() == shared.sorted()
    }
    :way_blocked(_) => first_holder is none and @last_across_the_way(item) == theirs
    :would_trap(_) => blamed.square() is some(square)
      and holdup.squares == [square]
      and not has_way_out(square, @floor_with(item, []))
    :in_the_way => false
  }
}

// If there's no way in, the pieces are put away in order until there is. This is the last to go.
fn Outlook.last_across_the_way(self, item: Size) -> Size? {
  var put_away = List<Size>()
  for other in @items_in_order() {
    if @ways_in(item, put_away).is_empty() { put_away.push(other) }
  }

  if @ways_in(item, put_away).is_empty() { none } else { put_away.last() }
}
