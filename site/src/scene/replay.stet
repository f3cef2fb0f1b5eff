// Turns a day's whole minutes into smooth movement. During each minute, people are shown walking
// to where that minute leaves them, and hinges turn by a minute's worth.
import math { pi }
import ../day/day { Day }
import ../day/errands { day_length }
import ../rules/apartment { Apartment, Place, Pose, hinge_minutes }
import ../rules/floor { door }
import ../story/people { Person }
import ./camera { Point, center_of, point }
import ./models { Motion }
import ./solids { paint }
import ./tableau { Figure, Posture, Prop, Tableau }

pub fn whole_minute(time: F64) -> Int { time.floor().to_int_clamped(0, day_length) }

// In minutes of the day for each real second.
const walking_pace = 5.0
const resting_pace = 30.0
const longest_rest_seconds = 3.0

// The clock runs slowly while anything moves, and hurries through the stretches in between.
pub fn advance(day: Day, time: F64, seconds: F64) -> F64 {
  minute = whole_minute(time)
  index = day.scene_index(minute)
  start = day.scenes[index].minute
  if start == minute { return min(time + walking_pace * seconds, F64(day_length)) }
  end = day.scenes.get(index + 1)?.minute else day_length
  pace = max(resting_pace, F64(end - start) / longest_rest_seconds)
  min(time + pace * seconds, F64(end))
}

pub fn tableau_at(day: Day, residents: [Person], time: F64) -> Tableau {
  minute = whole_minute(time)
  share = time - F64(minute)
  (before, now) = (day.home_at(minute - 1), day.home_at(minute))
  var scene = Tableau { minute: time, props: props_of(now, share) }
  for who, person in residents {
    (from, to) = (before.people[who], now.people[who])
    if from == :hall and to == :hall { continue }
    if from == :hall or to == :hall { scene.door_swing = min(2.0 * (share * pi).sin(), 1.0) }
    var figure = figure_of(person, before, now, who, share)
    if day.activity_at(who, minute).holdup() is some(holdup) {
      figure.waiting_for = residents[holdup.other]
    }

    if figure.posture == :sleeping and to is :seated(index, _) {
      scene.props[index].quilt = paint(person.hue, 58, 56)
    }

    scene.figures.push(figure)
  }

  scene
}

fn props_of(home: Apartment, share: F64) -> List<Prop> {
  home.items.map(item => Prop {
    piece: item.piece,
    squares: item.held().list(),
    motion: motion_of(item.pose, share),
  })
}

fn motion_of(pose: Pose, share: F64) -> Motion {
  match pose {
    :stowed => Motion { openness: 0.0 }
    :opening(done) => Motion {
      openness: (F64(done - 1) + share) / F64(hinge_minutes),
      is_opening: true,
    }
    :open => Motion { openness: 1.0 }
    :closing(done) => Motion { openness: 1.0 - (F64(done - 1) + share) / F64(hinge_minutes) }
  }
}

fn figure_of(person: Person, before: Apartment, now: Apartment, who: Size, share: F64) -> Figure {
  (from, to) = (before.people[who], now.people[who])
  if from == to { return at_rest(person, now, to) }

  (start, end) = (feet_of(now, from), feet_of(now, to))
  arc = (share * pi).sin()
  var feet = start.toward(end, share).plus(point(0.0, 0.0, 0.1 * arc))

  // Two who trade places each keep to their own side.
  if from.square() is some(left)
      and to.square() is some(entered)
      and before.person_on(entered) is some(other)
      and now.people[other].square() == left {
    way = end.minus(start)
    feet = feet.plus(point(way.y, -way.x, 0.0).times(0.24 * arc))
  }

  // Someone who's climbing in or out is drawn in front of the piece.
  var nearness = feet.nearness()
  if from is :seated(_, _) or to is :seated(_, _) {
    nearness = max(start.nearness(), end.nearness())
  }

  opacity = if from == :hall { share } else if to == :hall { 1.0 - share } else { 1.0 }
  Figure { person, spot: feet, nearness, posture: :standing, opacity: min(2.0 * opacity, 1.0) }
}

fn at_rest(person: Person, home: Apartment, place: Place) -> Figure {
  feet = feet_of(home, place)
  figure = Figure { person, spot: feet, nearness: feet.nearness(), posture: :standing }
  :seated(index, _) = place else return figure
  placement = home.items[index].piece.placement
  if models.berth(placement.kind, paint(0, 0, 0)) is some(berth) {
    return Figure { ..figure, spot: models.in_room(placement, berth.head), posture: :sleeping }
  }

  posture: Posture = match placement.kind {
    :tub => :bathing
    :piano => :playing
    :kitchen => :cooking
    else => :sitting
  }

  Figure { ..figure, posture }
}

fn feet_of(home: Apartment, place: Place) -> Point {
  match place {
    :hall => center_of(door).minus(point(0.0, 0.55, 0.0))
    :standing(square) => center_of(square)
    :seated(index, seat) => Point {
      ..center_of(seat),
      z: models.seat_height(home.items[index].piece.kind()),
    }
  }
}
