// The sentences that the page uses to explain itself.
import ../day/agenda { Holdup }
import ../day/day { Day }
import ./people { Person }
import ./score { Wait }
import ../day/plans { Fault }
import ../rules/floor { Square }
import ../rules/furniture { Kind }
import ../rules/layout { Layout }

pub fn why_not_here(layout: Layout, kind: Kind, square: Square) -> Text {
  if square == floor.door { return "The doormat has to stay clear." }
  if layout.in_the_way(kind, [square]) is some(other) {
    return "The {other.noun} is already stored there."
  }

  "The {kind.noun} doesn't fit on {floor.name_of(square)}, whichever way it faces."
}

// A few words to go under a piece's name.
pub fn fault_label(fault: Fault) -> Text {
  match fault {
    :not_placed => "Still in the hall"
    :hits(other) => "Opens into the {other.noun}"
    :no_way_in => "Nobody can get to it"
  }
}

pub fn fault_advice(kind: Kind, fault: Fault) -> Text {
  match fault {
    :not_placed => "Choose a square for the {kind.noun}."
    :hits(other) => "The {kind.noun} can't open, because the {other.noun} is stored in its way."
    :no_way_in => "Once the {kind.noun} is open, there's no path from the door to its footprints."
  }
}

pub fn name_of(who: Size) -> Str { Person.all[who].label }

// Completes "… because", in a form that suits both the present and a report afterward.
pub fn reason(holdup: Holdup) -> Text {
  other = name_of(holdup.other)
  match holdup.cause {
    :taken(kind) => "{other} has the {kind.noun}"
    :floor_held(kind) => "{other} needs {square_names(holdup.squares)} for the {kind.noun}"
    :way_blocked(kind) => "{other} has the {kind.noun} open across the way"
    :would_trap(kind) => "it would cut {other} off from the door, at the {kind.noun}"
  }
}

pub fn square_names(squares: [Square]) -> Text {
  names = squares.sorted().map(square => floor.name_of(square))
  if names.size < 2 { return names.join("") }
  "{names[..names.size - 1].join(", ")} and {names[names.size - 1]}"
}

pub fn wait_in_progress(day: Day, wait: Wait) -> Text {
  verb = day.agendas[wait.who].errands[wait.holdup.errand].verb
  "{name_of(wait.who)} is waiting to {verb}: {reason(wait.holdup)}."
}
