// The roommates, and how each of them would like to spend the day.
import ../day/errands { Errand, Minute, at, day_length, outing }
import ../rules/furniture { Kind }

// They're listed in the order that they move in.
pub table Person | label: Str | job: Str       | hue: Int {
  ada            | "Ada"      | "illustrator"  | 350
  bo             | "Bo"       | "bike courier" | 215
  cleo           | "Cleo"     | "night nurse"  | 272
  dev            | "Dev"      | "pianist"      | 24
  elif           | "Elif"     | "baker"        | 160
}

pub fn Person.brings(self) -> List<Kind> {
  match self {
    :ada => [:futon, :kitchen, :tub]
    :bo => [:mattress, :table]
    :cleo => [:wall_bed]
    :dev => [:piano]
    :elif => []
  }
}

table Chore | verb: Str     | doing: Str      | noun: Str  | furniture: Kind {
  cook      | "cook"        | "cooking"       | "cooking"  | :kitchen
  brew      | "make coffee" | "making coffee" | "coffee"   | :kitchen
  bathe     | "take a bath" | "in the bath"   | "bath"     | :tub
  eat       | "eat"         | "eating"        | "meal"     | :table
  draw      | "draw"        | "drawing"       | "drawing"  | :table
  practice  | "practice"    | "practicing"    | "practice" | :piano
}

fn chore(what: Chore, earliest: Minute, latest: Minute, minutes: Minute) -> Errand {
  Errand {
    verb: what.verb,
    doing: what.doing,
    noun: what.noun,
    furniture: what.furniture,
    earliest,
    latest,
    length: :lasting(minutes),
    is_in_turn: what == :eat,
    is_meal: what == :eat,
  }
}

// Someone who's been kept from their bed for two hours gives up on it.
fn sleep(bed: Kind, bedtime: Minute, alarm: Minute) -> Errand {
  Errand {
    verb: "sleep",
    doing: "asleep",
    noun: "sleep",
    furniture: bed,
    earliest: bedtime,
    latest: bedtime + 120,
    length: :until(alarm),
    is_in_turn: true,
  }
}

pub fn Person.schedule(self) -> List<Errand> {
  match self {
    :ada => [
      outing("on her way home", 0, at(18, 5)),
      chore(:cook, at(18, 5), at(19, 30), 40),
      chore(:eat, at(18, 30), at(20, 30), 65),
      chore(:bathe, at(21, 45), at(23, 0), 45),
      sleep(:futon, at(22, 45), at(7, 0)),
      chore(:brew, at(7, 0), at(8, 30), 20),
      chore(:draw, at(9, 0), at(10, 30), 210),
      outing("out sketching", at(12, 45), day_length),
    ]
    :bo => [
      outing("on his rounds", 0, at(18, 30)),
      chore(:bathe, at(18, 30), at(19, 45), 30),
      chore(:cook, at(18, 30), at(20, 15), 25),
      chore(:eat, at(19, 0), at(21, 0), 35),
      sleep(:mattress, at(22, 0), at(6, 0)),
      chore(:brew, at(6, 0), at(7, 15), 20),
      outing("on his rounds", at(6, 45), day_length),
    ]
    :cleo => [
      outing("on the night shift", 0, at(7, 15)),
      chore(:bathe, at(7, 15), at(8, 45), 35),
      sleep(:wall_bed, at(8, 15), at(15, 0)),
      chore(:cook, at(15, 0), at(16, 0), 30),
      chore(:eat, at(15, 15), at(16, 45), 35),
      outing("on the night shift", at(17, 0), day_length),
    ]
    :dev => [
      outing("giving a lesson", 0, at(20, 30)),
      chore(:practice, at(20, 30), at(21, 45), 50),
      chore(:bathe, at(20, 30), at(22, 30), 25),
      outing("playing at the club", at(21, 50), at(8, 15)),
      sleep(:futon, at(8, 15), at(14, 45)),
      chore(:practice, at(14, 45), at(16, 15), 60),
      chore(:brew, at(14, 45), at(16, 45), 15),
      outing("giving a lesson", at(17, 15), day_length),
    ]
    :elif => [
      outing("out for a walk", 0, at(22, 40)),
      sleep(:wall_bed, at(22, 40), at(5, 0)),
      chore(:brew, at(5, 0), at(6, 30), 15),
      outing("at the bakery", at(5, 30), at(14, 0)),
      chore(:bathe, at(14, 0), at(16, 30), 40),
      outing("out for a walk", at(16, 30), day_length),
    ]
  }
}
