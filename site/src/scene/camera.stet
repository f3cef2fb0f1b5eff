// The view into the apartment, from above its front right corner. In the room, x runs along the
// back wall, y comes toward the viewer and z goes up, all measured in squares.
import ../rules/floor { Square, column_of, row_of }

pub data Point { x: F64, y: F64, z: F64 = 0.0 }

pub fn point(x: F64, y: F64, z: F64) -> Point { Point { x, y, z } }

pub fn Point.plus(self, other: Point) -> Point { point(@x + other.x, @y + other.y, @z + other.z) }
pub fn Point.times(self, factor: F64) -> Point { point(@x * factor, @y * factor, @z * factor) }
pub fn Point.minus(self, other: Point) -> Point { @plus(other.times(-1.0)) }
pub fn Point.dot(self, other: Point) -> F64 { @x * other.x + @y * other.y + @z * other.z }

pub fn Point.cross(self, other: Point) -> Point {
  point(@y * other.z - @z * other.y, @z * other.x - @x * other.z, @x * other.y - @y * other.x)
}

pub fn Point.toward(self, other: Point, share: F64) -> Point {
  @plus(other.minus(self).times(share))
}

pub fn center_of(square: Square) -> Point {
  point(F64(column_of(square)) + 0.5, F64(row_of(square)) + 0.5, 0.0)
}

// The directions in the room that lead right and down in the picture, and out toward the viewer.
const rightward = Point { x: 85.0, y: -53.0 }
const downward = Point { x: 35.0, y: 56.0, z: -75.0 }
pub const outward = Point { x: 0.398, y: 0.638, z: 0.662 }

// The picture's own bounds, in which the room's back left corner is at the origin.
pub const left = -240.0
pub const top = -152.0
pub const width = 720.0
pub const height = 606.0

pub fn Point.across(self) -> F64 { @dot(rightward) }
pub fn Point.down(self) -> F64 { @dot(downward) }

// Things on the floor are drawn in order of this, so that nearer ones cover farther ones.
pub fn Point.nearness(self) -> F64 { @x * outward.x + @y * outward.y }

pub fn Point.text(self) -> Text { "{@across().to_fixed(1)},{@down().to_fixed(1)}" }

pub fn outline(corners: [Point]) -> Text { corners.map(corner => corner.text()).join(" ") }

// The point of the floor that's under a place in the picture.
pub fn floor_under(across: F64, down: F64) -> Point {
  determinant = rightward.x * downward.y - rightward.y * downward.x
  Point {
    x: (across * downward.y - down * rightward.y) / determinant,
    y: (down * rightward.x - across * downward.x) / determinant,
  }
}

// A transform for drawing flat on a wall or the floor, with a hundred units to a square.
pub fn plane(origin: Point, right: Point, down: Point) -> Text {
  axes = [right, down].map(axis => "{axis.across() / 100.0},{axis.down() / 100.0}")
  "matrix({axes.join(" ")} {origin.text()})"
}

test "a square is found again from where it's drawn" (square: Square) {
  center = center_of(square)
  error = floor_under(center.across(), center.down()).minus(center)
  expect error.dot(error) < 0.0001
}
