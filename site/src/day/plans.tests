import ../rules/layout { laid_out }

test "a plan stands beside the seat, as near to the door as it can" {
  home = Apartment(laid_out([(:futon, 0, :front)]), 1)
  expect make(home, [], 0, 0) == Plan { who: 0, item: 0, seat: 5, stand: 6 }
}

test "floor that someone has set off to use is already spoken for" {
  home = Apartment(laid_out([(:futon, 0, :front), (:tub, 10, :back)]), 2)
  first = make(home, [], 0, 0)
  expect make(home, [first], 1, 1) fails :floor_held(0, [5])
  expect make(home, [first], 1, 0) fails :taken
}

test "two can plan to sit at the table, and a third can't" {
  home = Apartment(laid_out([(:table, 17, :back)]), 3)
  first = make(home, [], 0, 0)
  second = make(home, [first], 1, 0)
  expect [first.seat, second.seat].sorted() == [11, 13]
  expect make(home, [first, second], 2, 0) fails :taken
}

test "a piece that would wall off another is blamed, whichever comes first" {
  home = Apartment(laid_out([(:futon, 0, :front), (:tub, 4, :front), (:mattress, 1, :front)]), 3)
  bather = make(home, [], 2, 1)
  expect make(home, [bather, make(home, [], 0, 2)], 1, 0) fails :way_blocked(2)
  expect make(home, [make(home, [], 0, 0)], 1, 2) fails :stand_held(0, 6)

  far_side = Plan { who: 0, item: 0, seat: 5, stand: 10 }
  expect make(home, [far_side], 1, 2) fails :would_trap(0, 10)
}

test "a piece that could never be used says why" {
  layout = laid_out([
    (:mattress, 0, :front), (:tub, 15, :right), (:futon, 4, :front), (:piano, 8, :front),
    (:kitchen, 14, :left),
  ])
  expect fault_of(layout, :table) == :not_placed
  expect fault_of(layout, :mattress) == :hits(:tub)
  expect fault_of(layout, :futon) == :no_way_in
  expect fault_of(layout, :tub) is none
}
