// A layout, and which of its pieces the player has locked. A day is played from the layout alone,
// so it can't tell what's locked.
import ./furniture { Kind }
import ./layout { Layout }

pub type Arrangement { pub readonly layout: Layout, pub readonly locked: List<Kind> }
  // Only a piece that's in the room is locked.
  claim every kind in @locked { @layout.find(kind) is not none }

// A lock on a piece that isn't in the room is left out. The rest are put in the order of their
// kinds, so two arrangements with the same locks are equal.
pub fn Arrangement.new(layout: Layout, locked: [Kind] = []) -> Arrangement {
  claim never panics
  claim result.layout == layout
  claim every kind: Kind {
    result.is_locked(kind) == (locked.has(kind) and layout.find(kind) is not none)
  }

  Arrangement {
    layout,
    locked: Kind.all.filter(kind => locked.has(kind) and layout.find(kind) is not none),
  }
}

pub fn Arrangement.is_locked(self, kind: Kind) -> Bool { @locked.has(kind) }

// Whether every locked piece is still on its square, and faces the same way.
pub fn Arrangement.allows(self, changed: Layout) -> Bool {
  claim result == every kind in @locked { changed.find(kind) == @layout.find(kind) }

  @layout.pieces.all(piece => not @is_locked(piece.kind()) or changed.pieces.has(piece))
}

// It's none if a locked piece would be moved, turned or taken out.
pub fn Arrangement.with_layout(self, changed: Layout) -> Arrangement? {
  claim (result is none) == not @allows(changed)
  claim if result is some(after) {
    after.layout == changed and after.locked == @locked and every kind in @locked {
      after.layout.find(kind)?.placement == @layout.find(kind)?.placement
    }
  }

  if @allows(changed) { Arrangement { layout: changed, locked: @locked } } else { none }
}

// Locks a piece that's in the room, or unlocks it.
pub fn Arrangement.with_lock_toggled(self, kind: Kind) -> Arrangement {
  claim result.layout == @layout
  claim result.is_locked(kind) == (not @is_locked(kind) and @layout.find(kind) is not none)
  claim every other: Kind {
    other == kind or result.is_locked(other) == @is_locked(other)
  }

  Arrangement(@layout, Kind.all.filter(other => @is_locked(other) != (other == kind)))
}
