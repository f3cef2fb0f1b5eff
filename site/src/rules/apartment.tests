import ./floor { a1, a2, a3, b1, b2, b4, c1, c2, d2, e2 }
import ./layout { laid_out }

fn walk_along(edit home: Apartment, who: Size, squares: [Square]) {
  for square in squares { expect home.walk(who, square) }
}

fn finish_moving(edit home: Apartment, index: Size) {
  for _ in 0..hinge_minutes { home.turn_hinge(index) }
}

test "the mattress holds the square that it springs over, until it has settled" {
  var home = Apartment(laid_out([(:futon, b4, :left), (:mattress, a1, :front)]), 2)
  expect home.unfold(1) is none
  expect home.unfold(0) == :furniture_there(1)
  finish_moving(edit home, 1)
  expect home.unfold(0) is none
}

test "a piece holds its floor until it's fully closed" {
  var home = Apartment(laid_out([(:futon, a1, :front), (:tub, a3, :back)]), 2)
  expect home.unfold(0) is none
  finish_moving(edit home, 0)
  expect home.fold(0)
  expect home.unfold(1) == :furniture_there(0)
  finish_moving(edit home, 0)
  expect home.unfold(1) is none
}

test "nothing opens onto a person, or shuts one in" {
  var home = Apartment(laid_out([(:futon, e2, :left), (:mattress, b1, :front)]), 2)
  walk_along(edit home, 0, [c1, c2, b2])
  expect home.unfold(1) == :person_there(0)
  walk_along(edit home, 0, [a2])
  expect home.unfold(1) == :cuts_off(0)
  walk_along(edit home, 0, [b2, c2])
  expect home.unfold(1) is none
}

test "nobody is shut into bed, and a bed that's slept in stays open" {
  var home = Apartment(laid_out([(:futon, a1, :front), (:mattress, b1, :front)]), 2)
  expect home.unfold(0) is none
  walk_along(edit home, 0, [c1, c2, b2])
  expect not home.sit(0, 0, a2)
  finish_moving(edit home, 0)
  expect home.sit(0, 0, a2)
  expect home.unfold(1) == :cuts_off(0)
  expect not home.fold(0)
  walk_along(edit home, 0, [a3])
  expect home.fold(0)
}

test "nobody gets out of bed on a side that has no way out" {
  var home = Apartment(laid_out([(:futon, b1, :front), (:tub, a3, :front)]), 2)
  expect home.unfold(0) is none
  finish_moving(edit home, 0)
  walk_along(edit home, 0, [c1, c2])
  expect home.sit(0, 0, b2)
  expect not home.walk(0, a2)
}

test "people come in one at a time, take single steps, and can squeeze past each other" {
  var home = Apartment(laid_out([(:futon, b1, :front)]), 2)
  expect not home.walk(0, c2)
  walk_along(edit home, 0, [door])
  expect not home.walk(1, door) and not home.walk(0, b1) and not home.walk(0, d2)
  walk_along(edit home, 0, [c2])
  walk_along(edit home, 1, [door])
  expect not home.go_out(0)
  expect home.trade_places(0, 1) and home.go_out(0)
  expect home.people == [:hall, :standing(c2)]
}
