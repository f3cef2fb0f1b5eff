// The sentences that the page uses to explain itself.
import ../day/plans { Fault }
import ../rules/floor { Square }
import ../rules/furniture { Kind }

pub fn why_not_here(kind: Kind, square: Square) -> Text {
  if square == floor.door { return "The doormat has to stay clear." }
  "The {kind.noun} doesn't fit on {floor.name_of(square)}, whichever way it faces."
}

// A few words to go under a piece's name.
pub fn fault_label(fault: Fault) -> Text {
  match fault {
    :not_placed => "Still in the hall"
    :hits(other) => "Opens into the {other.noun}"
    :no_way_in => "Nobody can get to it"
  }
}

pub fn fault_advice(kind: Kind, fault: Fault) -> Text {
  match fault {
    :not_placed => "Choose a square for the {kind.noun}."
    :hits(other) => "The {kind.noun} can't open, because the {other.noun} is stored in its way."
    :no_way_in => "Once the {kind.noun} is open, there's no path from the door to its footprints."
  }
}
