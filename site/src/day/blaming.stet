// Whom it's put down to when a resident can't set off.
part of household

fn Household.blame(self, errand: Size, index: Size, obstacle: Obstacle) -> Holdup {
  proved require index < @home.items.size and is_real(@home, @plans(), index, obstacle)
  proved require is_usable(@home.pieces(), @home.items[index].piece.kind())
  claim never panics
  claim result.errand == errand

  // Whoever is blamed has the piece that's named.
  claim result.other < @residents.size
    and @residents[result.other].activity.item() is some(held)
    and @home.items[held].piece.kind() == result.cause.kind()

  (other, squares): (Size, List<Square>) = match obstacle {
    // A piece that's due can only be walled in if the seat that's within reach is taken.
    :taken | :walled_in => (@keeper_of(index), @home.items[index].piece.seats)
    :floor_held(item, squares) => (@keeper_of(item), squares)
    :way_blocked(item) => (@keeper_of(item), @home.items[item].piece.working)
    :stand_held(who, square) | :would_trap(who, square) => (who, [square])
  }

  item = @residents[other].activity.item() else panic("they have a seat, or a plan for one")
  kind = @home.items[item].piece.kind()
  cause: agenda.Cause = match obstacle {
    :taken | :walled_in => :taken(kind)
    :floor_held(_, _) | :stand_held(_, _) => :floor_held(kind)
    :way_blocked(_) => :way_blocked(kind)
    :would_trap(_, _) => :would_trap(kind)
  }

  Holdup { errand, other, cause, squares }
}

// Who answers for an item being out. Someone who has finished with it only does if nobody else is
// using it, or has set off to.
fn Household.keeper_of(self, item: Size) -> Size {
  proved require is_out(@home, @plans(), item)
  claim never panics
  claim result < @residents.size and @residents[result].activity.item() == item

  user =
    @residents.find_where(it => it.activity.item() == item and it.activity is not :stowing(_, _))
  if user is some(who) { return who }
  @residents.find_where(it => it.activity.item() == item) else panic("nothing is left open")
}
