import ./layout { laid_out }

fn walk_along(edit home: Apartment, who: Size, squares: [Square]) {
  for square in squares { expect home.walk(who, square) }
}

fn finish_moving(edit home: Apartment, index: Size) {
  for _ in 0..hinge_minutes { home.turn_hinge(index) }
}

test "the mattress holds the square that it springs over, until it has settled" {
  var home = Apartment(laid_out([(:futon, 16, :left), (:mattress, 0, :front)]), 2)
  expect home.unfold(1) is none
  expect home.unfold(0) == :furniture_there(1)
  finish_moving(edit home, 1)
  expect home.unfold(0) is none
}

test "a piece holds its floor until it's fully closed" {
  var home = Apartment(laid_out([(:futon, 0, :front), (:tub, 10, :back)]), 2)
  expect home.unfold(0) is none
  finish_moving(edit home, 0)
  expect home.fold(0)
  expect home.unfold(1) == :furniture_there(0)
  finish_moving(edit home, 0)
  expect home.unfold(1) is none
}

test "nothing opens onto a person, or shuts one in" {
  var home = Apartment(laid_out([(:futon, 9, :left), (:mattress, 1, :front)]), 2)
  walk_along(edit home, 0, [2, 7, 6])
  expect home.unfold(1) == :person_there(0)
  walk_along(edit home, 0, [5])
  expect home.unfold(1) == :cuts_off(0)
  walk_along(edit home, 0, [6, 7])
  expect home.unfold(1) is none
}

test "nobody is shut into bed, and a bed that's slept in stays open" {
  var home = Apartment(laid_out([(:futon, 0, :front), (:mattress, 1, :front)]), 2)
  expect home.unfold(0) is none
  walk_along(edit home, 0, [2, 7, 6])
  expect not home.sit(0, 0, 5)
  finish_moving(edit home, 0)
  expect home.sit(0, 0, 5)
  expect home.unfold(1) == :cuts_off(0)
  expect not home.fold(0)
  walk_along(edit home, 0, [10])
  expect home.fold(0)
}

test "nobody gets out of bed on a side that has no way out" {
  var home = Apartment(laid_out([(:futon, 1, :front), (:tub, 10, :front)]), 2)
  expect home.unfold(0) is none
  finish_moving(edit home, 0)
  walk_along(edit home, 0, [2, 7])
  expect home.sit(0, 0, 6)
  expect not home.walk(0, 5)
}

test "people come in one at a time, take single steps, and can squeeze past each other" {
  var home = Apartment(laid_out([(:futon, 1, :front)]), 2)
  expect not home.walk(0, 7)
  walk_along(edit home, 0, [door])
  expect not home.walk(1, door) and not home.walk(0, 1) and not home.walk(0, 8)
  walk_along(edit home, 0, [7])
  walk_along(edit home, 1, [door])
  expect not home.go_out(0)
  expect home.trade_places(0, 1) and home.go_out(0)
  expect home.people == [:hall, :standing(7)]
}
