import ../rules/floor { a1, a2, a3, a4, b1, b2, c1, c4, d4, e3, e4 }
import ../rules/layout { laid_out }
import ./errands { errand }

fn waits(day: Day, who: Size) -> List<(Int, Int, Holdup)> {
  day.spans[who].filter_map(span => if span.activity is :waiting(holdup) {
    some((span.from, span.to, holdup))
  } else {
    none
  })
}

test "a resident walks in, opens a piece, uses it and stows it" {
  day = play(laid_out([(:tub, a1, :front)]), [[errand(:tub, 0, 0, minutes: 10)]])

  // She's at the door in minute 0 and beside the seat in minute 2, and opening takes four more.
  expect day.home_at(0).people == [:standing(c1)]
  expect day.home_at(2).people == [:standing(b2)]
  expect [2, 3, 6, 7, 17, 18, 21, 22].map(minute => day.home_at(minute).items[0].pose)
    == [:stowed, :opening(1), :opening(4), :open, :open, :closing(1), :closing(4), :stowed]
  expect day.home_at(7).people == [:seated(0, a2)] and day.home_at(16).people == [:seated(0, a2)]
  expect day.home_at(17).people == [:standing(b2)]
  expect day.agendas[0].outcomes == [:done]
}

test "someone waits for floor until the other piece is fully stowed" {
  layout = laid_out([(:tub, a1, :front), (:futon, a3, :back)])
  day = play(layout, [[errand(:tub, 0, 0, minutes: 10)], [errand(:futon, 1, 60, minutes: 10)]])
  holdup = Holdup { errand: 0, other: 0, cause: :floor_held(:tub), squares: [a2] }
  expect waits(day, 0) == [] and waits(day, 1) == [(1, 22, holdup)]
  expect day.agendas[1].outcomes == [:done]
}

test "someone who can't start one errand picks another" {
  layout = laid_out([(:tub, a1, :front), (:futon, a3, :back), (:piano, e3, :front)])
  second = [errand(:futon, 1, 90, minutes: 10), errand(:piano, 1, 90, minutes: 30)]
  day = play(layout, [[errand(:tub, 0, 0, minutes: 10)], second])
  expect waits(day, 1) == []
  expect day.detours.map(it => (it.minute, it.who, it.holdup.errand, it.instead)) == [(1, 1, 0, 1)]
  expect day.agendas[1].outcomes == [:done, :done]
}

test "a bed isn't opened while it would shut a sleeper in, even if that takes all night" {
  layout = laid_out([(:futon, a1, :front), (:mattress, b1, :front)])
  day = play(layout, [
    [errand(:futon, 0, 0, minutes: 400)],
    [errand(:mattress, 20, 120, minutes: 400)],
  ])
  holdup = Holdup { errand: 0, other: 0, cause: :would_trap(:futon), squares: [a2] }
  expect waits(day, 1) == [(20, 121, holdup)]
  expect day.agendas[1].outcomes == [:crowded_out(holdup)]
}

test "two share the table, and the last to leave folds it" {
  layout = laid_out([(:table, c4, :back)])
  day = play(layout, [[errand(:table, 0, 0, minutes: 20)], [errand(:table, 0, 0, minutes: 60)]])
  expect day.home_at(20).people.all(place => place is :seated(_, _))
  expect day.home_at(50).items[0].pose == :open and day.activity_at(0, 50) == :idle
  expect day.home_at(90).items[0].pose == :stowed
}

test "a piece is left open for someone who's waiting for it" {
  day = play(laid_out([(:tub, a1, :front)]), [
    [errand(:tub, 0, 0, minutes: 10)],
    [errand(:tub, 0, 60, minutes: 10)],
  ])
  expect waits(day, 1).map(((from, to, why)) => (from, to, why.cause)) == [(0, 18, :taken(:tub))]
  expect day.scenes.count(scene => scene.home.items[0].pose == :opening(1)) == 1
}

test "someone who's idle moves off the floor that another needs" {
  day = play(laid_out([(:futon, a1, :right)]), [[], [errand(:futon, 10, 10, minutes: 10)]])
  expect day.home_at(9).people[0] == :standing(b1)
  expect day.home_at(20).people[1] == :seated(0, b1)
}

test "the mattress's spring square is waited for as it opens, and not as it's put away" {
  layout = laid_out([(:tub, e4, :left), (:mattress, a4, :right)])
  sleeper = [errand(:mattress, 0, 0, minutes: 10)]
  alone = play(layout, [sleeper])
  expect [7, 8, 19, 22].map(minute => alone.home_at(minute).items[1].pose)
    == [:opening(4), :open, :closing(1), :closing(4)]

  holdup = Holdup { errand: 0, other: 0, cause: :floor_held(:mattress), squares: [d4] }
  expect waits(play(layout, [sleeper, [errand(:tub, 1, 60, minutes: 10)]]), 1) == [(1, 8, holdup)]
  expect waits(play(layout, [sleeper, [errand(:tub, 20, 60, minutes: 10)]]), 1) == []
}

test "if two want the same floor in the same minute, whoever moved in first gets it" {
  layout = laid_out([(:tub, a1, :front), (:futon, a3, :back)])
  (bath, nap) = (errand(:tub, 5, 60, minutes: 10), errand(:futon, 5, 60, minutes: 10))
  for day in [play(layout, [[bath], [nap]]), play(layout, [[nap], [bath]])] {
    expect waits(day, 0) == []
      and waits(day, 1).map(((from, _, why)) => (from, why.other)) == [(5, 0)]
  }
}
