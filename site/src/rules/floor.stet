// The apartment's twenty squares, which are numbered along each row from the back wall.

pub const columns = 5
pub const rows = 4
pub const square_count = columns * rows

pub type Square = Int where 0 <= it < square_count

// Each square by the name that the page gives it.
pub const a1: Square = 0
pub const b1: Square = 1
pub const c1: Square = 2
pub const d1: Square = 3
pub const e1: Square = 4

pub const a2: Square = 5
pub const b2: Square = 6
pub const c2: Square = 7
pub const d2: Square = 8
pub const e2: Square = 9

pub const a3: Square = 10
pub const b3: Square = 11
pub const c3: Square = 12
pub const d3: Square = 13
pub const e3: Square = 14

pub const a4: Square = 15
pub const b4: Square = 16
pub const c4: Square = 17
pub const d4: Square = 18
pub const e4: Square = 19

// The square just inside the door, where the doormat lies.
pub const door: Square = c1

pub fn column_of(square: Square) -> Int { square % columns }
pub fn row_of(square: Square) -> Int { square / columns }

// Returns none for a place that's beyond a wall.
pub fn square_at(column: Int, row: Int) -> Square? {
  claim (result is none) == not (0 <= column < columns and 0 <= row < rows)
  claim if result is some(square) { column_of(square) == column and row_of(square) == row }

  if 0 <= column < columns and 0 <= row < rows { row * columns + column } else { none }
}

// Neighbors share an edge, since nobody can slip between two corners.
pub fn are_neighbors(a: Square, b: Square) -> Bool {
  (column_of(a) - column_of(b)).abs() + (row_of(a) - row_of(b)).abs() == 1
}

pub fn neighbors(square: Square) -> List<Square> {
  claim every other: Square { result.has(other) == are_neighbors(square, other) }

  var found = List<Square>()
  if row_of(square) > 0 { found.push(square - columns) }
  if column_of(square) > 0 { found.push(square - 1) }
  if column_of(square) < columns - 1 { found.push(square + 1) }
  if row_of(square) < rows - 1 { found.push(square + columns) }
  found
}

// A square's name has a letter for its column and a number for its row, as in "C1".
pub fn name_of(square: Square) -> Text {
  column = column_of(square)
  "{"ABCDE"[column..column + 1]}{row_of(square) + 1}"
}

expect name_of(0) == "A1" and name_of(door) == "C1" and name_of(19) == "E4"
expect neighbors(4) == [3, 9]
expect neighbors(11) == [6, 10, 12, 16]

test "the squares are named along each row" {
  named = [a1, b1, c1, d1, e1, a2, b2, c2, d2, e2, a3, b3, c3, d3, e3, a4, b4, c4, d4, e4]
  for number, square in named { expect square == number }
}
