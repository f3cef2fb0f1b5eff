import ../rules/furniture { Placement }

fn errand(kind: Kind, earliest: Int, latest: Int, is_in_turn: Bool = false) -> Errand {
  Errand { verb: "", doing: "", furniture: kind, earliest, latest, length: :lasting(5), is_in_turn }
}

fn with_a_tub() -> Layout {
  Layout.of([Placement { kind: :tub, anchor: 0, facing: :front }])
}

test "an errand is due from its earliest minute to its latest" {
  agenda = Agenda([errand(:tub, 10, 20), errand(:tub, 20, 30)], with_a_tub())
  expect [9, 10, 20, 21, 31].map(minute => agenda.due(minute)) == [[], [0], [0, 1], [1], []]
}

test "an errand that's in turn waits until those before it are done or given up" {
  var agenda = Agenda([errand(:tub, 0, 20), errand(:tub, 0, 30, is_in_turn: true)], with_a_tub())
  expect agenda.due(5) == [0]
  agenda.expire(20)
  expect agenda.due(20) == [0]
  agenda.expire(21)
  expect agenda.due(21) == [1]
  expect agenda.outcomes == [:out_of_time, :pending(none)]
}

test "an errand whose furniture is missing is never due, and holds nothing up" {
  agenda = Agenda([errand(:piano, 0, 20), errand(:tub, 0, 30, is_in_turn: true)], with_a_tub())
  expect agenda.due(5) == [1]
  expect agenda.outcomes[0] == :impossible(:not_placed)
}
