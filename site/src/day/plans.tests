import ../rules/floor { a1, a2, a3, a4, b1, b2, b3, c4, d2, d3, e1, e3 }
import ../rules/layout { laid_out }

test "a plan stands beside the seat, as near to the door as it can" {
  home = Apartment(laid_out([(:futon, a1, :front)]), 1)
  expect make(home, [], 0, 0) == Plan { who: 0, item: 0, seat: a2, stand: b2 }
}

test "floor that someone has set off to use is already spoken for" {
  home = Apartment(laid_out([(:futon, a1, :front), (:tub, a3, :back)]), 2)
  first = make(home, [], 0, 0)
  expect make(home, [first], 1, 1) fails :floor_held(0, [a2])
  expect make(home, [first], 1, 0) fails :taken
}

test "two can plan to sit at the table, and a third can't" {
  home = Apartment(laid_out([(:table, c4, :back)]), 3)
  first = make(home, [], 0, 0)
  second = make(home, [first], 1, 0)
  expect [first.seat, second.seat].sorted() == [b3, d3]
  expect make(home, [first, second], 2, 0) fails :taken
}

test "a piece that would wall off another is blamed, whichever comes first" {
  home = Apartment(laid_out([(:futon, a1, :front), (:tub, e1, :front), (:mattress, b1, :front)]), 3)
  bather = make(home, [], 2, 1)
  expect make(home, [bather, make(home, [], 0, 2)], 1, 0) fails :way_blocked(2)
  expect make(home, [make(home, [], 0, 0)], 1, 2) fails :stand_held(0, b2)

  far_side = Plan { who: 0, item: 0, seat: a2, stand: a3 }
  expect make(home, [far_side], 1, 2) fails :would_trap(0, a3)
}

test "a piece that could never be used says why" {
  layout = laid_out([
    (:mattress, a1, :front),
    (:tub, a4, :right),
    (:futon, e1, :front),
    (:piano, d2, :front),
    (:kitchen, e3, :left),
  ])
  expect fault_of(layout, :table) == :not_placed
  expect fault_of(layout, :mattress) == :hits(:tub)
  expect fault_of(layout, :futon) == :no_way_in
  expect fault_of(layout, :tub) is none
}
