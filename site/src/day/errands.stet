// What a resident means to do in a day, and when.
import ../rules/furniture { Kind }

// A day runs from six one evening to six the next, so that the night is all in one piece. Times
// are counted in minutes from its start.
pub const day_length = 24 * 60
const first_hour = 18

pub type Minute = Int where 0 <= it <= day_length

pub fn at(hour: Int, minute: Int) -> Minute { (hour - first_hour).floor_mod(24) * 60 + minute }

// The minutes since midnight.
pub fn time_of_day(minute: Int) -> Int { (minute + first_hour * 60).floor_mod(day_length) }

pub fn clock_text(minute: Int) -> Text {
  time = time_of_day(minute)
  "{(time / 60).zero_pad(2)}:{(time % 60).zero_pad(2)}"
}

// A meal lasts a while, however late it starts, but sleep ends when the alarm rings.
pub type Length = lasting(minutes: Minute) | until(minute: Minute)

pub data Errand {
  // These complete "She wants to …", "She is …" and "It saves her …".
  verb: Text,
  doing: Text,
  noun: Text,
  // This is none for going out.
  furniture: Kind?,
  // It's missed unless the resident can set about it between these two times.
  earliest: Minute,
  latest: Minute,
  length: Length,
  // Whether it has to wait until the errands before it are done or given up.
  is_in_turn: Bool = false,
  // A meal is cooked by the errand just before it.
  is_meal: Bool = false,
}

pub fn Errand.ends(self, start: Minute) -> Int {
  match @length {
    :lasting(minutes) => start + minutes
    :until(minute) => minute
  }
}

pub fn outing(doing: Str, from: Minute, until: Minute) -> Errand {
  Errand {
    verb: "go out",
    doing,
    noun: "outing",
    furniture: none,
    earliest: from,
    latest: day_length,
    length: :until(until),
    is_in_turn: true,
  }
}

expect at(18, 0) == 0 and at(0, 30) == 390 and at(17, 59) == 1439
expect clock_text(0) == "18:00" and clock_text(365) == "00:05" and clock_text(1440) == "18:00"
