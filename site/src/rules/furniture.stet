// The kinds of furniture, and the squares that a piece takes when it's stowed, open or unfolding.
import json { Json }
import ./floor { Square, column_of, door, row_of, square_at }

// Of several pieces that are in the way, the one that comes first here is named.
pub table Kind | label: Str        | noun: Str  | hue: Int {
  futon        | "Roll-up futon"   | "futon"    | 345
  kitchen      | "Trunk kitchen"   | "kitchen"  | 150
  tub          | "Telescope tub"   | "tub"      | 192
  mattress     | "Spring mattress" | "mattress" | 222
  table        | "Drop-leaf table" | "table"    | 36
  wall_bed     | "Wall bed"        | "wall bed" | 275
  piano        | "Folding piano"   | "piano"    | 310
}

// The body is always there. Leaves and seats fold out, and a seat is where someone gets in. A
// spring is only needed for a moment, as the piece overshoots on its way open.
pub type Role = body | leaf | seat | spring

// One square of a piece, counted from its anchor. `ahead` is the way that the piece faces.
pub data Cell { across: Int, ahead: Int, role: Role }

fn cell(across: Int, ahead: Int, role: Role) -> Cell { Cell { across, ahead, role } }

pub fn Kind.cells(self) -> List<Cell> {
  anchor = cell(0, 0, :body)
  match self {
    :futon | :tub => [anchor, cell(0, 1, :seat)]
    :kitchen => [anchor, cell(1, 0, :leaf), cell(0, 1, :seat)]
    :mattress => [anchor, cell(0, 1, :seat), cell(0, 2, :leaf), cell(0, 3, :spring)]
    :table => [anchor, cell(0, 1, :leaf), cell(-1, 1, :seat), cell(1, 1, :seat)]
    :wall_bed => [anchor, cell(1, 0, :body), cell(0, 1, :seat), cell(1, 1, :leaf)]
    :piano => [anchor, cell(-1, 0, :leaf), cell(0, 1, :seat)]
  }
}

// Each facing has the change in column and row for one square ahead.
pub table Facing | dx: Int | dy: Int {
  front          | 0       | 1
  left           | -1      | 0
  back           | 0       | -1
  right          | 1       | 0
}

// The facing after this many quarter turns clockwise.
pub fn Facing.turned(self, turns: Int) -> Facing { Facing.all[(Int(self) + turns).floor_mod(4)] }

pub data Placement { kind: Kind, anchor: Square, facing: Facing }
Placement is Json

// A short way to write placements out.
pub fn placed(spots: [(Kind, Square, Facing)]) -> List<Placement> {
  spots.map(((kind, anchor, facing)) => Placement { kind, anchor, facing })
}

// A piece of furniture that has room to unfold within the walls, and off the doormat.
pub type Piece {
  pub readonly placement: Placement,
  pub readonly stored: List<Square>,
  pub readonly working: List<Square>,
  // All that it passes over while it unfolds.
  pub readonly sweep: List<Square>,
  pub readonly seats: List<Square>,
}
  claim every square in @stored { @working.has(square) }
  claim every square in @seats { @working.has(square) }
  claim every square in @working { @sweep.has(square) }
  claim not @sweep.has(door)

// Returns none if the piece would unfold through a wall or over the doormat.
pub fn Piece.at(placement: Placement) -> Piece? {
  claim if result is some(piece) { piece.placement == placement }

  var stored = List<Square>(), working = List<Square>()
  var sweep = List<Square>(), seats = List<Square>()
  for part in placement.kind.cells() {
    square = try placement.square_of(part)
    if square == door { return none }
    sweep.push(square)
    if part.role != :spring { working.push(square) }
    if part.role == :body { stored.push(square) }
    if part.role == :seat { seats.push(square) }
  }

  Piece { placement, stored, working, sweep, seats }
}

pub fn Piece.kind(self) -> Kind { @placement.kind }

pub fn Placement.square_of(self, part: Cell) -> Square? {
  square_at(
    column_of(@anchor) + part.ahead * @facing.dx + part.across * @facing.dy,
    row_of(@anchor) + part.ahead * @facing.dy - part.across * @facing.dx,
  )
}
