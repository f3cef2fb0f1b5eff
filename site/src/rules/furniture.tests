import ./floor { a1, a2, a3, a4, b1, b3, b4, c2, c3, c4, d3, e1 }

fn piece(kind: Kind, anchor: Square, facing: Facing) -> Piece? {
  Piece.at(Placement { kind, anchor, facing })
}

test "the mattress springs one square further than it ends up" {
  mattress = piece(:mattress, a1, :front) else panic("it fits")
  expect mattress.stored == [a1]
  expect mattress.working == [a1, a2, a3]
  expect mattress.sweep == [a1, a2, a3, a4]
  expect mattress.seats == [a2]
}

test "a piece is turned, and never mirrored" {
  expect piece(:kitchen, c3, :front)?.working == [c3, d3, c4]
  expect piece(:kitchen, c3, :left)?.working == [c3, c4, b3]
  expect piece(:kitchen, c3, :back)?.working == [c3, b3, c2]
  expect piece(:kitchen, c3, :right)?.working == [c3, c2, d3]
}

test "nothing unfolds through a wall or over the doormat" {
  expect piece(:mattress, a2, :front) is none
  expect piece(:futon, e1, :right) is none
  expect piece(:futon, b1, :right) is none
  expect piece(:futon, door, :front) is none
}

test "every kind is larger when it's working, and has a seat" (kind: Kind) {
  fitted = piece(kind, b4, :back) else panic("it fits")
  expect fitted.working.size > fitted.stored.size > 0
  expect not fitted.seats.is_empty()
}

// Draws the floor a row at a time: # is stored, + folds out, o is a seat and ~ is sprung over.
fn picture(fitted: Piece) -> Text {
  marks = List.filled_by(20, square => match true {
    _ if fitted.stored.has(square) => "#"
    _ if fitted.seats.has(square) => "o"
    _ if fitted.working.has(square) => "+"
    _ if fitted.sweep.has(square) => "~"
    else => "."
  })

  [0, 5, 10, 15].map(start => marks[start..start + 5].join("")).join(" ")
}

test "each kind has its shape" {
  expect Kind.all.map(kind => picture(piece(kind, b4, :back) else panic("it fits"))) == [
    "..... ..... .o... .#...",
    "..... ..... .o... +#...",
    "..... ..... .o... .#...",
    ".~... .+... .o... .#...",
    "..... ..... o+o.. .#...",
    "..... ..... +o... ##...",
    "..... ..... .o... .#+..",
  ]
}

// Where some squares of a piece at B4 that faces the back wall end up, once it's moved and turned.
fn carried(squares: [Square], anchor: Square, facing: Facing) -> List<Int?> {
  squares.map(square => {
    var x = square % 5 - 1, y = square / 5 - 3
    for _ in 0..([Facing.back, :right, :front, :left].find(facing) else 0) { (x, y) = (-y, x) }
    (column, row) = (anchor % 5 + x, anchor / 5 + y)
    if 0 <= column < 5 and 0 <= row < 4 { some(row * 5 + column) } else { none }
  })
}

test "a piece keeps its shape wherever it's put, and goes wherever that fits" (kind: Kind) {
  model = piece(kind, b4, :back) else panic("it fits")
  for anchor in 0..20 {
    for facing in Facing.all {
      sweep = carried(model.sweep, anchor, facing)
      fitted = piece(kind, anchor, facing)
      expect (fitted is none) == (sweep.has(none) or sweep.has(door))
      placed = fitted else continue
      for (squares, upright) in [
        (placed.stored, model.stored),
        (placed.seats, model.seats),
        (placed.working, model.working),
        (placed.sweep, model.sweep),
      ] {
        expect squares.map(square => some(Int(square))) == carried(upright, anchor, facing)
      }
    }
  }
}
