// What a resident is doing at one minute.
import ./agenda { Holdup }
import ./errands { Errand }
import ./plans { Plan }

// Once they've set off on an errand, they see it through.
pub type Activity =
  | idle
  | waiting(Holdup)
  // There's a holdup while they're at the piece, and somebody else keeps it from opening.
  | heading(errand: Size, plan: Plan, holdup: Holdup?)
  | using(errand: Size, item: Size, until: Int)
  | stowing(errand: Size, item: Size)
  | leaving(errand: Size)
  | away(errand: Size, until: Int)

pub fn Activity.is_free(self) -> Bool { self is :idle | :waiting(_) }

// What they're waiting for, whether to set off or to open the piece.
pub fn Activity.holdup(self) -> Holdup? {
  if self is :waiting(holdup) | :heading(_, _, some(holdup)) { holdup } else { none }
}

// The item that someone is busy with.
pub fn Activity.item(self) -> Size? {
  match self {
    :heading(_, plan, _) => plan.item
    :using(_, item, _) | :stowing(_, item) => item
    else => none
  }
}

pub spec fn Activity.errand(self) -> Size? {
  match self {
    :idle => none
    :waiting(holdup) => holdup.errand
    :heading(errand, _, _) | :using(errand, _, _) | :stowing(errand, _) => errand
    :leaving(errand) | :away(errand, _) => errand
  }
}

pub spec fn Activity.fits(self, errands: [Errand], headcount: Int) -> Bool {
  if @holdup() is some(holdup) { holdup.fits(errands, headcount) } else { true }
}
