// These hold a day against the roommates' schedules. They believe where people are in the
// apartment, and not what the day says that they're doing.
import ../day/activity { Activity }
import ../day/day { Day }
import ../day/errands { Errand, day_length }
import ../rules/apartment { Apartment }
import ../rules/floor { are_neighbors }
import ./people { Person }
import ./samples { Sample }

// The errand that someone has set about. Waiting for one doesn't count.
pub fn errand_of(activity: Activity) -> Size? {
  match activity {
    :idle | :waiting(_) => none
    :heading(errand, _, _) | :using(errand, _, _) | :stowing(errand, _) => errand
    :leaving(errand) | :away(errand, _) => errand
  }
}

// From when someone set about an errand until they were through with it, or none if they never did.
fn extent(day: Day, who: Size, errand: Size) -> (Int, Int)? {
  spans = day.spans[who].filter(span => errand_of(span.activity) == errand)
  for i in 1..spans.size { expect spans[i].from == spans[i - 1].to }
  ((try spans.first()).from, (try spans.last()).to)
}

fn due_to_end(errand: Errand, start: Int) -> Int {
  match errand.length {
    :lasting(minutes) => start + minutes
    :until(minute) => minute
  }
}

test "a task is started once at most, within its hours and in its turn" (sample: Sample) {
  day = sample.play()
  for who, person in sample.chapter.residents() {
    schedule = person.schedule()
    for index, errand in schedule {
      (start, _) = extent(day, who, index) else continue
      expect errand.earliest <= start <= errand.latest
      if not (errand.verb is "eat" | "sleep" | "go out") { continue }
      for earlier in 0..index {
        if extent(day, who, earlier) is some((_, end)) {
          expect end <= start
        } else {
          // A meal that wasn't cooked is given up with its cooking, which has been checked already.
          is_uncooked = schedule[earlier].verb == "eat" and extent(day, who, earlier - 1) is none
          expect schedule[earlier].latest < start
            or day.agendas[who].outcomes[earlier] is :impossible(_)
            or is_uncooked
        }
      }
    }
  }
}

// A stay in one seat, up to but not including `to`.
data Sitting { from: Int, to: Int, item: Size, seat: floor.Square }

fn sittings(day: Day, who: Size) -> List<Sitting> {
  var found = List<Sitting>()
  for minute in 0..day_length {
    :seated(item, seat) = day.home_at(minute).people[who] else continue
    if found.last() is some(last) and last.to == minute {
      expect (last.item, last.seat) == (item, seat)
      found[found.size - 1].to += 1
    } else {
      found.push(Sitting { from: minute, to: minute + 1, item, seat })
    }
  }

  found
}

fn is_anyone_beside(home: Apartment, seat: floor.Square) -> Bool {
  home.people.any(place => place is :standing(square) and are_neighbors(square, seat))
}

test "a task is done just if they sat in its piece for its whole length" (sample: Sample) {
  layout = sample.layout()
  day = sample.chapter.play(layout)
  for who, person in sample.chapter.residents() {
    var unexplained = sittings(day, who)
    for index, errand in person.schedule() {
      kind = errand.furniture else continue
      outcome = day.agendas[who].outcomes[index]
      (start, end) = extent(day, who, index) else {
        expect outcome is :impossible(_) | :crowded_out(_) | :out_of_time | :nothing_cooked(_)
        continue
      }

      expect outcome == :done
      at = unexplained.find_where(it => start <= it.from < end) else panic("they never sat down")
      sitting = unexplained.remove(at)
      expect layout.pieces[sitting.item].kind() == kind

      // They only get up late while somebody is standing where they'd step.
      due = due_to_end(errand, sitting.from)
      expect sitting.from < due <= sitting.to < end and sitting.to <= due + 15
      for minute in due..sitting.to {
        expect [minute - 1, minute].any(it => is_anyone_beside(day.home_at(it), sitting.seat))
      }
    }

    expect unexplained == []
  }
}

test "nobody waits for a meal or sets about it until they've cooked it" (sample: Sample) {
  day = sample.play()
  for who, person in sample.chapter.residents() {
    schedule = person.schedule()
    cooking = schedule.find_where(errand => errand.verb == "cook") else continue
    at_stove =
      sittings(day, who).first_where(it => errand_of(day.activity_at(who, it.from)) == cooking)
    for span in day.spans[who] {
      index = errand_of(span.activity) else span.activity.holdup()?.errand else continue
      if schedule[index].verb == "eat" { expect at_stove is some(it) and it.to <= span.from }
    }
  }
}

test "everyone goes out for each outing, and stays out until it's over" (sample: Sample) {
  day = sample.play()
  for who, person in sample.chapter.residents() {
    for index, errand in person.schedule() {
      if errand.furniture is not none { continue }
      (start, end) = extent(day, who, index) else panic("they stayed in")
      expect day.agendas[who].outcomes[index] == :done

      var left = start
      while left < end and day.home_at(left).people[who] != :hall { left += 1 }
      expect end == max(due_to_end(errand, left), left + 1)
      for minute in left..end { expect day.home_at(minute).people[who] == :hall }
    }
  }
}
