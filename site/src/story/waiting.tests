// These go through a day minute by minute, and have the referee judge each choice that's made.
import ../day/agenda { Holdup }
import ../day/day { Day }
import ../day/errands { Errand, day_length }
import ../rules/floor { a1, a2, a3, a4, b1, b2, b3, b4, c2, c3, d1, d2, d3, d4, e1, e2 }
import ../rules/layout { Layout, laid_out }
import ./chapters { Chapter }
import ./referee
import ./samples { Sample }
import ./hours
import ./score { Score }

// Whether someone comes to this minute with nothing in hand.
fn is_free(day: Day, who: Size, minute: Int) -> Bool {
  if minute == 0 { return true }
  match day.activity_at(who, minute - 1) {
    :idle | :waiting(_) => true
    :away(_, until) => until <= minute
    :stowing(_, item) => day.home_at(minute - 1).items[item].pose is :closing(4) | :stowed
    else => false
  }
}

// Those of the errands that are left whose hours and turn have come. A meal stands or falls with
// its cooking, unless that's among those that were started.
fn due(schedule: [Errand], left: [Size], started: [Size], minute: Int) -> List<Size> {
  not_over = left.filter(index => minute <= schedule[index].latest)
  in_time = not_over.filter(
    index => schedule[index].verb != "eat" or started.has(index - 1) or not_over.has(index - 1)
  )
  in_time.filter(
    index => schedule[index].earliest <= minute
      and (index == in_time[0] or not schedule[index].is_in_turn)
  )
}

fn expect_fair_choices(day: Day, layout: Layout, who: Size, schedule: [Errand]) {
  var left = List<Size>(), started = List<Size>(), detours = List<(Int, Size, Size)>()
  for index, errand in schedule {
    is_possible =
      errand.furniture is not some(kind) or referee.empty_home(layout.pieces).can_use(kind)
    expect is_possible == (day.agendas[who].outcomes[index] is not :impossible(_))
    if is_possible { left.push(index) }
  }

  // The last minute at which each errand was tried and couldn't be started.
  var refused_at = Map<Size, Int>()
  for minute in 0..day_length {
    if not is_free(day, who, minute) { continue }
    activity = day.activity_at(who, minute)
    options = due(schedule, left, started, minute)
    if options.is_empty() {
      expect activity == :idle
      continue
    }

    seen = referee.outlook(day, who, minute)
    chosen =
      options.first_where(it => schedule[it].furniture is not some(kind) or seen.can_use(kind))
    for index in options {
      if index == chosen { break }
      refused_at[index] = minute
    }

    if chosen is some(index) {
      expect hours.errand_of(activity) == index
      left.retain(it => it != index)
      started.push(index)
      if index != options[0] { detours.push((minute, options[0], index)) }
    } else {
      :waiting(holdup) = activity else panic("{who} isn't waiting at {minute}")
      expect holdup.errand == options[0]
      expect_fair_blame(day, who, minute, holdup)
    }
  }

  recorded = day.detours.filter(detour => detour.who == who)
  expect recorded.map(it => (it.minute, it.holdup.errand, it.instead)) == detours
  for detour in recorded { expect_fair_blame(day, who, detour.minute, detour.holdup) }

  // A miss is put down to whoever was in the way at the last try.
  for index in left {
    outcome = day.agendas[who].outcomes[index]
    if schedule[index].verb == "eat" and not started.has(index - 1) {
      cooking = schedule[index - 1]
      expect outcome
        == :nothing_cooked(if left.has(index - 1) { cooking.latest } else { cooking.earliest })
    } else if refused_at.get(index) is some(minute) {
      :crowded_out(holdup) = outcome else panic("nobody is blamed for {who}'s errand {index}")
      expect holdup.errand == index
      expect_fair_blame(day, who, minute, holdup)
    } else {
      expect outcome == :out_of_time
    }
  }
}

fn expect_fair_blame(day: Day, who: Size, minute: Int, holdup: Holdup) {
  wanted = day.agendas[who].errands[holdup.errand].furniture else panic("they waited to go out")
  expect referee.outlook(day, who, minute).is_fair(wanted, holdup)
}

fn expect_a_fair_day(chapter: Chapter, layout: Layout) {
  day = chapter.play(layout)
  for who, person in chapter.residents() {
    expect_fair_choices(day, layout, who, person.schedule())
  }
}

test "everyone starts the first task that they can, or else waits for whoever is in the way" (
  sample: Sample,
) {
  expect_a_fair_day(sample.chapter, sample.layout())
}

test "the choices are as fair in a rush" (seed: u64) {
  (layout, schedules) = samples.rush_hour(seed)
  played = day.play(layout, schedules)
  for who, schedule in schedules { expect_fair_choices(played, layout, who, schedule) }
}

// Goes by where people are and what stays shut. Someone who's free is judged above.
fn expect_waits_at_shut_pieces(day: Day) {
  waits = score.waits_in(day)
  for who, spans in day.spans {
    for span in spans {
      :heading(errand, plan, _) = span.activity else continue
      for minute in span.from..span.to {
        (before, after) = (day.home_at(minute - 1), day.home_at(minute))
        item = after.items[plan.item]
        told = waits.filter(wait => wait.who == who and wait.from <= minute < wait.to)
        was_there = minute > 0 and before.people[who] == :standing(plan.stand)
        if not was_there or item.pose != :stowed {
          expect told == []
          continue
        }

        expect told.size == 1
        holdup = told[0].holdup
        expect holdup.errand == errand and holdup.other != who
        square = before.people[holdup.other].square() else panic("they're out")
        expect referee.is_in_harms_way(square, item.piece, after.blocked())

        // Nobody who moved in earlier is in the way of it all through the minute.
        throughout = before.blocked().filter(it => after.blocked().has(it))
        for place in before.people[..holdup.other] {
          theirs = place.square() else continue
          expect not referee.is_in_harms_way(theirs, item.piece, throughout)
        }
      }
    }
  }
}

test "whoever is kept from opening a piece is waiting, for someone who's in its way" (
  sample: Sample,
) {
  expect_waits_at_shut_pieces(sample.play())
}

test "those who are kept from opening a piece in a rush are waiting too" (seed: u64) {
  (layout, schedules) = samples.rush_hour(seed)
  expect_waits_at_shut_pieces(day.play(layout, schedules))
}

// At 20:35 Ada has got up from the table, and Bo is on his way to it.
test "someone who has handed a piece on isn't blamed for it" {
  layout = laid_out([
    (:futon, e2, :back), (:kitchen, d2, :back), (:tub, a3, :back), (:mattress, b4, :right),
    (:table, b1, :front), (:wall_bed, d3, :front), (:piano, b3, :back),
  ])
  day = Chapter.dev.play(layout)
  expect day.activity_at(3, 154) is :waiting(Holdup { other: 0, .. })
  expect day.activity_at(3, 155) is :waiting(Holdup { other: 1, .. })
  expect_a_fair_day(:dev, layout)
}

// At 20:52 Ada has got up from the table, and Bo has missed his cooking.
test "a piece isn't handed on for a meal that wasn't cooked" {
  layout = laid_out([
    (:futon, a1, :front), (:piano, c3, :front), (:kitchen, d3, :right), (:table, d1, :front),
    (:wall_bed, a4, :right), (:mattress, e1, :front), (:tub, b1, :front),
  ])
  expect Chapter.elif.play(layout).activity_at(3, 172) is :waiting(Holdup { other: 0, .. })
  expect_a_fair_day(:elif, layout)
}

// At 20:37 Ada and Bo both have the table, but only Bo needs to stand on B3.
test "a square to stand on is put down to whoever is going to stand there" {
  layout = laid_out([
    (:kitchen, c2, :left), (:tub, a2, :right), (:table, d4, :back), (:wall_bed, d2, :front),
    (:futon, e1, :left), (:mattress, a3, :right), (:piano, b4, :back),
  ])
  holdup = Holdup { errand: 1, other: 1, cause: :floor_held(:table), squares: [b3] }
  expect Chapter.dev.play(layout).activity_at(3, 157) == :waiting(holdup)
  expect_a_fair_day(:dev, layout)
}

// Ada is beside the table from 19:17, but opening it would shut Bo in. He stows the tub and comes
// the long way round, and only gets past her at 19:30.
test "someone who's at a piece and mustn't open it yet is waiting" {
  layout = laid_out([
    (:futon, c3, :left),
    (:kitchen, d2, :left),
    (:tub, d1, :right),
    (:mattress, a4, :right),
    (:table, b2, :left),
  ])
  waits = Score.of_layout(:bo, layout).waits
  expect waits.any(it => (it.who, it.from, it.to, it.holdup.other) == (0, 77, 91, 1))
}
