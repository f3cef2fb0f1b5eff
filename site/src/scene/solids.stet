// The blocks and drums that the furniture is built from, and how they're shaded and stacked.
import math { tau }
import ./camera { Point, point }

pub data Paint { hue: Int, saturation: Int, lightness: Int }

pub fn paint(hue: Int, saturation: Int, lightness: Int) -> Paint {
  Paint { hue, saturation, lightness }
}

// A convex ring of corners, pushed along `reach` to give it depth.
pub data Solid { ring: List<Point>, reach: Point, paint: Paint }

// Each of x, y and z is the stretch that the block covers, from low to high.
pub fn block(x: (F64, F64), y: (F64, F64), z: (F64, F64), paint: Paint) -> Solid {
  Solid {
    ring: [point(x.0, y.0, z.0), point(x.1, y.0, z.0), point(x.1, y.1, z.0), point(x.0, y.1, z.0)],
    reach: point(0.0, 0.0, z.1 - z.0),
    paint,
  }
}

const round_sides = 14

fn circle(radius: F64) -> List<(F64, F64)> {
  List.filled_by(round_sides, i => {
    angle = tau * F64(i) / F64(round_sides)
    (radius * angle.cos(), radius * angle.sin())
  })
}

// A cylinder that stands upright.
pub fn drum(x: F64, y: F64, radius: F64, z: (F64, F64), paint: Paint) -> Solid {
  ring = circle(radius).map(((a, b)) => point(x + a, y + b, z.0))
  Solid { ring, reach: point(0.0, 0.0, z.1 - z.0), paint }
}

// A cylinder that lies along x.
pub fn roll(x: (F64, F64), y: F64, z: F64, radius: F64, paint: Paint) -> Solid {
  ring = circle(radius).map(((a, b)) => point(x.0, y + a, z + b))
  Solid { ring, reach: point(x.1 - x.0, 0.0, 0.0), paint }
}

// `change` may move the solid, turn it or scale it.
pub fn Solid.changed(self, change: fn(Point) -> Point) -> Solid {
  ring = @ring.map(corner => change(corner))
  reach = change(@ring[0].plus(@reach)).minus(ring[0])
  Solid { ring, reach, paint: @paint }
}

// Swings it about a hinge that lies along x. A positive turn lifts what's ahead of the hinge.
pub fn Solid.tipped(self, y: F64, z: F64, turns: F64) -> Solid {
  (cos, sin) = ((turns * tau).cos(), (turns * tau).sin())
  @changed(
    p => point(p.x, y + (p.y - y) * cos - (p.z - z) * sin, z + (p.y - y) * sin + (p.z - z) * cos)
  )
}

// Swings it about a hinge that lies along y. A positive turn lifts what's at a greater x.
pub fn Solid.rolled(self, x: F64, z: F64, turns: F64) -> Solid {
  (cos, sin) = ((turns * tau).cos(), (turns * tau).sin())
  @changed(
    p => point(x + (p.x - x) * cos - (p.z - z) * sin, p.y, z + (p.x - x) * sin + (p.z - z) * cos)
  )
}

pub fn Solid.corners(self) -> List<Point> { @ring + @ring.map(corner => corner.plus(@reach)) }

pub fn Solid.center(self) -> Point { middle_of(@ring).plus(@reach.times(0.5)) }

fn middle_of(corners: [Point]) -> Point {
  var total = point(0.0, 0.0, 0.0)
  for corner in corners { total = total.plus(corner) }
  total.times(1.0 / F64(corners.size))
}

data Side { corners: List<Point>, normal: Point }

// The sides that face the viewer. They never cover each other, since a solid is convex.
fn Solid.visible_sides(self) -> List<Side> {
  var sides: List<List<Point>> = [@ring, @ring.map(corner => corner.plus(@reach))]
  for i, a in @ring {
    b = @ring[(i + 1) % @ring.size]
    sides.push([a, b, b.plus(@reach), a.plus(@reach)])
  }

  center = @center()
  sides.filter_map(corners => {
    normal = try outward_normal(corners, center)
    if normal.dot(camera.outward) > 0.0 { some(Side { corners, normal }) } else { none }
  })
}

// Whether it's drawn over a point, which is so if a side's edges all go the same way round that.
pub fn Solid.hides(self, spot: Point) -> Bool {
  @visible_sides().any(side => {
    corners = side.corners.map(corner => corner.minus(spot))
    turns = List.filled_by(corners.size, i => {
      (from, to) = (corners[i], corners[(i + 1) % corners.size])
      from.across() * to.down() - from.down() * to.across()
    })

    turns.all(turn => turn >= 0.0) or turns.all(turn => turn <= 0.0)
  })
}

pub data Face { outline: Text, paint: Paint }

pub fn Solid.faces(self) -> List<Face> {
  @visible_sides()
    .map(side => Face { outline: camera.outline(side.corners), paint: lit(@paint, side.normal) })
}

// It's none for a side that has shrunk to nothing.
fn outward_normal(side: [Point], center: Point) -> Point? {
  normal = side[1].minus(side[0]).cross(side[2].minus(side[1]))
  length = normal.dot(normal).sqrt()
  if length < 0.000001 { return none }
  normal.times(if normal.dot(side[0].minus(center)) < 0.0 { -1.0 / length } else { 1.0 / length })
}

const sunlight = Point { x: -0.12, y: 0.45, z: 0.88 }

fn lit(color: Paint, normal: Point) -> Paint {
  lightness = F64(color.lightness) * (0.8 + 0.23 * normal.dot(sunlight))
  Paint { ..color, lightness: lightness.round().to_int_clamped(0, 100) }
}

// What's needed to tell which of two solids is in front.
data Hull { corners: List<Point>, sides: List<Side> }

// Whether the other is wholly on the viewer's side of one of this one's faces.
fn Hull.is_behind(self, other: Hull) -> Bool {
  @sides.any(
    side => other.corners.all(corner => corner.minus(side.corners[0]).dot(side.normal) > -0.001)
  )
}

// Puts solids in the order to paint them. Those that run into each other keep the order they had.
pub fn back_to_front(solids: [Solid]) -> List<Solid> {
  hulls = solids.map(solid => Hull { corners: solid.corners(), sides: solid.visible_sides() })
  is_behind = hulls.map(a => hulls.map(b => a.is_behind(b)))
  var rest = List.filled_by(solids.size, i => i), ordered = List<Solid>()
  while not rest.is_empty() {
    rearmost = rest.find_where(a => not rest.any(b => is_behind[b][a] and not is_behind[a][b]))
    ordered.push(solids[rest.remove(rearmost else 0)])
  }

  ordered
}
