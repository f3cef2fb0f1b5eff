import ../rules/floor { a1 }
import ../rules/layout { laid_out }
import ./errands { errand }

fn with_a_tub() -> Layout { laid_out([(:tub, a1, :front)]) }

test "an errand is due from its earliest minute to its latest" {
  agenda = Agenda([errand(:tub, 10, 20), errand(:tub, 20, 30)], with_a_tub())
  expect [9, 10, 20, 21, 31].map(minute => agenda.due(minute)) == [[], [0], [0, 1], [1], []]
}

test "an errand that's in turn waits until those before it are done or given up" {
  var agenda = Agenda([errand(:tub, 0, 20), errand(:tub, 0, 30, is_in_turn: true)], with_a_tub())
  expect agenda.due(5) == [0]
  agenda.expire(20)
  expect agenda.due(20) == [0]
  agenda.expire(21)
  expect agenda.due(21) == [1]
  expect agenda.outcomes == [:out_of_time, :pending(none)]
}

test "an errand whose furniture is missing is never due, and holds nothing up" {
  agenda = Agenda([errand(:piano, 0, 20), errand(:tub, 0, 30, is_in_turn: true)], with_a_tub())
  expect agenda.due(5) == [1]
  expect agenda.outcomes[0] == :impossible(:not_placed)
}

// The tub stands in for the table, and can for the stove, since it's the only piece that's here.
fn dinner(stove: Kind) -> Agenda {
  meal = Errand { ..errand(:tub, 15, 40, is_in_turn: true), is_meal: true }
  Agenda([errand(stove, 10, 20), meal, errand(:tub, 0, 90, is_in_turn: true)], with_a_tub())
}

test "a meal is due once it's cooked, and can then be missed like any other errand" {
  var agenda = dinner(:tub)
  expect agenda.due(15) == [0]
  agenda.finish(0)
  agenda.expire(40)
  expect agenda.due(40) == [1]
  agenda.expire(41)
  expect agenda.outcomes == [:done, :out_of_time, :pending(none)]
}

// Someone who's busy may only find out after the meal's own hours are over.
test "a meal is missed as of when its cooking was, and holds nothing up" {
  var agenda = dinner(:tub)
  minute = each(21, 41)
  agenda.expire(minute)
  expect agenda.outcomes == [:out_of_time, :nothing_cooked(20), :pending(none)]
  expect agenda.due(minute) == [2]
}

test "a meal that could never be cooked is given up from the start" {
  var agenda = dinner(:kitchen)
  agenda.expire(0)
  expect agenda.outcomes == [:impossible(:not_placed), :nothing_cooked(10), :pending(none)]
  expect agenda.due(0) == [2]
}
