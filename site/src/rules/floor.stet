// The apartment's twenty squares, which are numbered along each row from the back wall.

pub const columns = 5
pub const rows = 4
pub const square_count = columns * rows

pub type Square = Int where 0 <= it < square_count

// The square just inside the door, where the doormat lies.
pub const door: Square = 2

pub fn column_of(square: Square) -> Int { square % columns }
pub fn row_of(square: Square) -> Int { square / columns }

// Returns none for a place that's beyond a wall.
pub fn square_at(column: Int, row: Int) -> Square? {
  claim (result is none) == not (0 <= column < columns and 0 <= row < rows)
  claim if result is some(square) { column_of(square) == column and row_of(square) == row }

  if 0 <= column < columns and 0 <= row < rows { row * columns + column } else { none }
}

// Neighbors share an edge, since nobody can slip between two corners.
pub fn are_neighbors(a: Square, b: Square) -> Bool {
  (column_of(a) - column_of(b)).abs() + (row_of(a) - row_of(b)).abs() == 1
}

pub fn neighbors(square: Square) -> List<Square> {
  claim every other: Square { result.has(other) == are_neighbors(square, other) }

  var found = List<Square>()
  if row_of(square) > 0 { found.push(square - columns) }
  if column_of(square) > 0 { found.push(square - 1) }
  if column_of(square) < columns - 1 { found.push(square + 1) }
  if row_of(square) < rows - 1 { found.push(square + columns) }
  found
}

// A square's name has a letter for its column and a number for its row, as in "C1".
pub fn name_of(square: Square) -> Text {
  column = column_of(square)
  "{"ABCDE"[column..column + 1]}{row_of(square) + 1}"
}

expect name_of(0) == "A1" and name_of(door) == "C1" and name_of(19) == "E4"
expect neighbors(4) == [3, 9]
expect neighbors(11) == [6, 10, 12, 16]
