// The sentences that the page uses to explain itself.
import ../day/errands { Errand, clock_text }
import ../day/agenda { Holdup }
import ../day/day { Day }
import ./dead_ends { DeadEnd }
import ./forecasts { Prospect }
import ./people { Person }
import ./score { Miss, Score, Wait }
import ./tally { Tally }
import ../day/plans { Fault }
import ../rules/apartment { Apartment }
import ../rules/floor { Square }
import ../rules/furniture { Kind, Piece }
import ../rules/layout { Layout }

pub const pick_a_piece_first = "Pick a piece first, and then a square for it."

pub fn why_not_here(layout: Layout, kind: Kind, square: Square) -> Text {
  if square == floor.door { return "The doormat has to stay clear." }
  if layout.in_the_way(kind, [square]) is some(other) {
    return "The {other.noun} is already stored there."
  }

  "The {kind.noun} doesn't fit on {floor.name_of(square)}, whichever way it faces."
}

pub fn only_fits_one_way(kind: Kind) -> Text { "That's the only way the {kind.noun} fits here." }

pub fn no_room_that_way(kind: Kind) -> Text { "There's no room for the {kind.noun} that way." }

pub fn locked(kind: Kind) -> Text { "The {kind.noun} is locked." }

pub fn unlock_for_a_hint(kinds: [Kind]) -> Text {
  "For another hint, unlock {listed(kinds.map(kind => "the {kind.noun}"))}."
}

// A few words to go under a piece's name.
pub fn fault_label(fault: Fault) -> Text {
  match fault {
    :not_placed => "Still in the hall"
    :hits(other) => "Opens into the {other.noun}"
    :no_way_in => "Nobody can get to it"
  }
}

pub fn fault_sentence(kind: Kind, fault: Fault) -> Text {
  match fault {
    :not_placed => "The {kind.noun} is still in the hall."
    :hits(other) => "The {kind.noun} can't open, because the {other.noun} is stored in its way."
    :no_way_in => "While the {kind.noun} opens, there's no path from the door to its footprints."
  }
}

pub fn name_of(who: Size) -> Str { Person.all[who].label }

// `home` is the room that it's said of. A piece's floor is spoken for before it begins to unfold.
pub fn reason(errand: Errand, holdup: Holdup, home: Apartment) -> Text {
  wanted = errand.furniture else panic("nobody waits to go out")
  other = name_of(holdup.other)
  match holdup.cause {
    :taken(kind) => "{other} has the {kind.noun}"
    :floor_held(kind) => "{other} needs {square_names(holdup.squares)} for the {kind.noun}"
    :way_blocked(kind) if home.is_stowed(kind) =>
      "{other} is about to open the {kind.noun} across the way"
    :way_blocked(kind) => "{other} has the {kind.noun} open across the way"
    :would_trap(kind) =>
      "the {wanted.noun} would block {other}'s path from the {kind.noun} to the door"
    :in_the_way => "the {wanted.noun} can't open until {other} is out of the way"
  }
}

pub fn square_names(squares: [Square]) -> Text {
  listed(squares.sorted().map(square => floor.name_of(square)))
}

fn listed(names: [Text]) -> Text {
  if names.size < 2 { return names.join("") }
  "{names[..names.size - 1].join(", ")} and {names[names.size - 1]}"
}

pub fn wait_in_progress(day: Day, wait: Wait, minute: Int) -> Text {
  errand = day.agendas[wait.who].errands[wait.holdup.errand]
  why = reason(errand, wait.holdup, day.home_at(minute))
  "{name_of(wait.who)} is waiting to {errand.verb}: {why}."
}

// A few words on what someone is doing, to go beside their name.
pub fn status(day: Day, who: Size, minute: Int) -> Text {
  (home, errands) = (day.home_at(minute), day.agendas[who].errands)
  match day.activity_at(who, minute) {
    :idle => if home.people[who] == :hall { "making room, in the hall" } else { "at a loose end" }
    :waiting(holdup) | :heading(_, _, some(holdup)) => "waiting for {name_of(holdup.other)}"
    :heading(errand, plan, none) => match home.items[plan.item].pose {
      :opening(_) => "opening the {home.items[plan.item].piece.kind().noun}"
      else => "going to {errands[errand].verb}"
    }
    :using(_, _, _) if home.people[who] is :standing(_) => "finishing up"
    :using(errand, _, _) | :away(errand, _) => errands[errand].doing
    :stowing(_, item) => "stowing the {home.items[item].piece.kind().noun}"
    :leaving(_) => "going out"
  }
}

pub fn duration(minutes: Int) -> Text {
  if minutes < 60 { return "{minutes} min" }
  if minutes % 60 == 0 { "{minutes / 60} h" } else { "{minutes / 60} h {minutes % 60} min" }
}

expect [0, 59, 60, 135].map(duration) == ["0 min", "59 min", "1 h", "2 h 15 min"]
expect square_names([7, 0, 5]) == "A1, A2 and C2"

pub table verdict(stars: Int) -> Str {
  3    => "Like clockwork"
  2    => "Everyone managed, with some waiting"
  1    => "It fits, but somebody missed out"
  else => "Some furniture never came out"
}

pub fn tally_text(tally: Tally) -> Text {
  "{tally.usable} of {tally.pieces} pieces, {tally.done} of {tally.tasks} tasks, {duration(tally.waited)} of waiting"
}

pub fn reading(prospect: Prospect) -> Text {
  trial = prospect.trial
  "{floor.name_of(trial.square())}, facing {trial.facing().name}, is {prospect.mark.label}: {tally_text(trial.tally)}."
}

pub fn best_squares(kind: Kind, prospects: [Prospect]) -> Text {
  best = prospects.filter(prospect => prospect.mark == :best)
  first = best.first() else return "No square is better for the {kind.noun}."
  squares = square_names(best.map(prospect => prospect.trial.square()))
  "Best on {squares}: {tally_text(first.trial.tally)}."
}

pub table no_offer(dead_end: DeadEnd, has_locks: Bool) -> Str {
  :no_move_is_better                   | false => "No move of one or two pieces does better."
  :no_move_is_better                   | true  => "No move of one or two unlocked pieces does better."
  :no_better_single_and_no_usable_pair | false => "No move of one piece does better, and no move of two makes every piece usable."
  :no_better_single_and_no_usable_pair | true  => "No move of one unlocked piece does better, and no move of two unlocked pieces makes every piece usable."
}

pub fn what_goes_where(before: Layout, moved: [Piece]) -> Text {
  steps = moved.map(piece => {
    (kind, anchor, facing) = (piece.kind(), piece.placement.anchor, piece.placement.facing)
    if before.find(kind)?.placement.anchor == anchor {
      "Turn the {kind.noun} on {floor.name_of(anchor)} to face {facing.name}."
    } else {
      "Move the {kind.noun} to {floor.name_of(anchor)}, facing {facing.name}."
    }
  })

  steps.join(" ")
}

pub fn tasks_saved_and_lost(before: Score, after: Score) -> Text {
  saved = listed(before.missed_unlike(after).map(task_name))
  lost = listed(after.missed_unlike(before).map(task_name))
  match (saved.is_empty(), lost.is_empty()) {
    (true, true) => "No task is saved or lost."
    (false, true) => "It saves {saved}."
    (true, false) => "It loses {lost}."
    (false, false) => "It saves {saved}. It loses {lost}."
  }
}

// A task that someone does twice a day is told apart by when it's due.
fn task_name(miss: Miss) -> Text {
  name = "{name_of(miss.who)}'s {miss.errand.noun}"
  alike = Person.all[miss.who].schedule().count(errand => errand.noun == miss.errand.noun)
  if alike > 1 { "{name} at {clock_text(miss.errand.earliest)}" } else { name }
}
