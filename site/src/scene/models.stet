// Each piece of furniture as a mechanism, built at any point between stowed and open. A model has
// its anchor square's center at the origin, and opens toward a greater y. No solid is longer than
// a square, so that each can be painted with the square that it's over.
import math { pi }
import ../rules/furniture { Kind, Placement }
import ./camera { Point, center_of, point }
import ./solids { Paint, Solid, block, drum, paint, roll }

// `openness` runs from 0 to 1. A spring only overshoots on the way out.
pub data Motion { openness: F64, is_opening: Bool = false }

const linen = Paint { hue: 42, saturation: 60, lightness: 96 }
const oak = Paint { hue: 32, saturation: 52, lightness: 58 }
const walnut = Paint { hue: 22, saturation: 38, lightness: 38 }
const steel = Paint { hue: 210, saturation: 14, lightness: 76 }
const iron = Paint { hue: 230, saturation: 14, lightness: 22 }
const brass = Paint { hue: 44, saturation: 85, lightness: 60 }
const tomato = Paint { hue: 8, saturation: 78, lightness: 58 }

pub fn build(kind: Kind, motion: Motion) -> List<Solid> {
  color = paint(kind.hue, 52, 60)
  match kind {
    :futon => futon(motion.openness, color)
    :kitchen => kitchen(motion.openness, paint(kind.hue, 34, 50))
    :tub => tub(motion.openness, color)
    :mattress => mattress(motion, paint(kind.hue, 62, 68))
    :table => drop_leaf_table(motion.openness, paint(kind.hue, 78, 62))
    :wall_bed => wall_bed(motion.openness, paint(kind.hue, 36, 64))
    :piano => piano(motion.openness, paint(kind.hue, 28, 38))
  }
}

// Takes a point of a model to where it is in the room.
pub fn in_room(placement: Placement, local: Point) -> Point {
  (dx, dy) = (F64(placement.facing.dx), F64(placement.facing.dy))
  center_of(placement.anchor)
    .plus(point(local.y * dx + local.x * dy, local.y * dy - local.x * dx, local.z))
}

// How far along one stage of a movement is, easing from 0 at `start` to 1 at `end`.
fn stage(openness: F64, start: F64, end: F64) -> F64 {
  share = ((openness - start) / (end - start)).clamp(0.0, 1.0)
  share * share * (3.0 - 2.0 * share)
}

fn around(middle: F64, half: F64) -> (F64, F64) { (middle - half, middle + half) }

// A long block, cut where it passes from one square to the next.
fn runner(x: (F64, F64), y: (F64, F64), z: (F64, F64), color: Paint) -> List<Solid> {
  [0.0, 1.0, 2.0].filter_map(middle => {
    part = (max(y.0, middle - 0.5), min(y.1, middle + 0.5))
    if part.0 < part.1 { some(block(x, part, z, color)) } else { none }
  })
}

// Small things grow out of `base` as a piece finishes opening.
fn popped(things: [Solid], base: Point, size: F64) -> List<Solid> {
  if size <= 0.0 { return [] }
  things.map(thing => thing.changed(corner => base.toward(corner, size)))
}

fn stool(x: F64, y: F64, size: F64, color: Paint) -> List<Solid> {
  parts = [drum(x, y, 0.13, (0.0, 0.18), walnut), drum(x, y, 0.26, (0.18, 0.27), color)]
  popped(parts, point(x, y, 0.0), size)
}

// The roll grows thinner as it goes, and what's left of it is the pillow.
fn futon(openness: F64, color: Paint) -> List<Solid> {
  unrolled = stage(openness, 0.0, 1.0)
  (y, radius) = (1.3 * unrolled, 0.29 - 0.18 * unrolled)
  z = 0.12 + radius
  runner(around(0.0, 0.42), (-0.42, y + 0.4 - 0.26 * unrolled), (0.0, 0.04), oak)
    + runner(around(0.0, 0.37), (-0.37, y + 0.1), (0.04, 0.12), color)
    + [
      roll(around(0.0, 0.36), y, z, radius, if unrolled < 0.9 { color } else { linen }),
      roll((-0.375, -0.36), y, z, radius * 0.72, linen),
      roll((0.36, 0.375), y, z, radius * 0.72, linen),
      roll((-0.39, -0.375), y, z, radius * 0.36, color),
      roll((0.375, 0.39), y, z, radius * 0.36, color),
    ]
}

// The lid flips over to be a worktop, and a step slides out from underneath.
fn kitchen(openness: F64, color: Paint) -> List<Solid> {
  (flip, slide, finish) =
    (stage(openness, 0.0, 0.65), stage(openness, 0.3, 0.85), stage(openness, 0.65, 1.0))
  trunk = [
    block(around(0.0, 0.4), around(0.0, 0.38), (0.0, 0.5), color),
    block(around(0.0, 0.14), (0.38, 0.41), (0.33, 0.38), brass),
    block(around(0.0, 0.42), around(0.0, 0.4), (0.5, 0.53), steel),
    drum(-0.19, 0.08, 0.14, (0.53, 0.545), iron),
    drum(0.19, -0.08, 0.14, (0.53, 0.545), iron),
  ]

  lid = [
    block((-0.42, 0.44), around(0.0, 0.41), (0.545, 0.58), oak),
    block((-0.42, 0.44), around(0.0, 0.41), (0.58, 0.64), color),
  ].map(part => part.rolled(0.48, 0.545, -0.5 * flip))

  pot = [
    drum(-0.19, 0.08, 0.15, (0.545, 0.72), tomato),
    drum(-0.19, 0.08, 0.04, (0.72, 0.76), iron),
  ]
  board = [
    block((0.7, 1.2), around(0.0, 0.2), (0.545, 0.57), linen),
    drum(0.85, 0.0, 0.08, (0.57, 0.66), tomato),
    drum(1.06, 0.04, 0.07, (0.57, 0.63), paint(100, 50, 50)),
  ]

  trunk
    + lid
    + runner(around(0.0, 0.34), (0.41, 0.41 + 0.97 * slide), (0.0, 0.06), paint(color.hue, 34, 72))
    + popped([drum(1.25, 0.0, 0.05, (0.0, 0.45), walnut)], point(1.25, 0.0, 0.45), finish)
    + popped(pot, point(-0.19, 0.08, 0.545), finish)
    + popped(board, point(0.95, 0.0, 0.545), finish)
}

// Three sections slide out of the tank, and then fill.
fn tub(openness: F64, color: Paint) -> List<Solid> {
  (slide, fill) = (stage(openness, 0.0, 0.75), stage(openness, 0.65, 1.0))
  tap = 0.66 + 0.26 * slide
  var parts: List<Solid> = [
    block(around(0.0, 0.42), (-0.38, 0.22), (0.0, 0.52), color),
    block(around(0.0, 0.44), (-0.4, 0.22), (0.52, 0.58), linen),
    drum(-0.24, -0.08, 0.06, (0.58, 0.65), tomato),
    drum(0.24, -0.08, 0.06, (0.58, 0.65), paint(215, 70, 58)),
    drum(0.0, -0.08, 0.04, (0.58, tap), brass),
    block(around(0.0, 0.045), (-0.125, 0.1 + 0.3 * slide), (tap, tap + 0.06), brass),
  ]

  edges = [0.22, 0.3 + 0.2 * slide, 0.37 + 0.61 * slide, 0.44 + 1.0 * slide]
  for i in 0..3 {
    (half, rim) = (0.41 - 0.025 * F64(i), 0.38 - 0.02 * F64(i))
    parts.push(
      block(around(0.0, half), (edges[i], edges[i + 1]), (0.0, rim), paint(color.hue, 30, 95))
    )
    water = (edges[i], edges[i + 1] - if i == 2 { 0.08 } else { 0.0 })
    if fill > 0.0 {
      parts.push(
        block(around(0.0, 0.29 * fill), water, (rim, rim + 0.005), paint(color.hue, 75, 72))
      )
    }
  }

  duck = [drum(0.14, 0.36, 0.09, (0.385, 0.46), brass), drum(0.18, 0.39, 0.05, (0.46, 0.54), brass)]
  parts + popped(duck, point(0.14, 0.36, 0.385), fill)
}

// How far the mattress has shot, where 1 is its length at rest. It peaks at about 1.4.
fn spring(motion: Motion) -> F64 {
  if not motion.is_opening { return stage(motion.openness, 0.15, 1.0) }
  time = ((motion.openness - 0.15) / 0.85).clamp(0.0, 1.0)
  1.0 - (1.0 - time).pow(2.45) * (time * 3.0 * pi).cos()
}

fn mattress(motion: Motion, color: Paint) -> List<Solid> {
  (flap, shot) = (0.27 * stage(motion.openness, 0.0, 0.2), spring(motion))
  card = paint(33, 48, 66)
  var parts: List<Solid> = [
    block(around(0.0, 0.4), around(0.0, 0.4), (0.0, 0.5), card),
    block(around(0.0, 0.36), around(0.0, 0.36), (0.5, 0.505), walnut),
    block(around(0.0, 0.26), (0.4, 0.405), (0.14, 0.38), color),
    block(around(0.0, 0.26), (-0.405, -0.4), (0.14, 0.38), color),
    block((-0.4, -0.07), around(0.0, 0.4), (0.505, 0.53), card).rolled(-0.4, 0.505, flap),
    block((-0.07, 0.0), around(0.0, 0.4), (0.505, 0.53), color).rolled(-0.4, 0.505, flap),
    block((0.07, 0.4), around(0.0, 0.4), (0.505, 0.53), card).rolled(0.4, 0.505, -flap),
    block((0.0, 0.07), around(0.0, 0.4), (0.505, 0.53), color).rolled(0.4, 0.505, -flap),
  ]

  for i in 0..6 {
    y = (0.66 + 0.325 * F64(i)) * shot
    hop = max(shot - 1.0, 0.0) * (F64(i + 1) * pi / 7.0).sin()
    if y + 0.1625 <= 0.41 { continue }
    stripe = if i % 2 == 0 { color } else { linen }
    parts.push(
      block(around(0.0, 0.38), (max(y - 0.1625, 0.41), y + 0.1625), (hop, hop + 0.22), stripe)
    )
  }

  pillow = [block(around(0.0, 0.26), (0.56, 0.86), (0.22, 0.3), linen)]
  parts + popped(pillow, point(0.0, 0.7, 0.22), stage(motion.openness, 0.8, 1.0))
}

// The top flips forward, and two stools slide out from under it.
fn drop_leaf_table(openness: F64, color: Paint) -> List<Solid> {
  (flip, slide, finish) =
    (stage(openness, 0.0, 0.55), stage(openness, 0.5, 0.95), stage(openness, 0.75, 1.0))
  cabinet = [
    block(around(0.0, 0.3), around(0.0, 0.32), (0.0, 0.42), walnut),
    block(around(0.0, 0.43), (-0.42, 0.48), (0.42, 0.48), color),
    block(around(0.0, 0.43), (-0.42, 0.48), (0.48, 0.54), color).tipped(0.495, 0.48, -0.5 * flip),
  ]

  vase = [
    drum(0.0, 0.0, 0.08, (0.48, 0.66), paint(200, 45, 62)),
    drum(0.0, 0.0, 0.12, (0.66, 0.73), tomato),
  ]
  plates = [drum(-0.22, 1.0, 0.15, (0.48, 0.5), linen), drum(0.22, 1.0, 0.15, (0.48, 0.5), linen)]
  grown = stage(openness, 0.35, 0.6)
  cabinet
    + popped(
      [drum(0.0, 1.25, 0.06, (0.0, 0.42), walnut)],
      point(0.0, 1.25, 0.42),
      stage(openness, 0.55, 0.75),
    )
    + stool(-0.2 - 0.72 * slide, 1.0, grown, color)
    + stool(0.2 + 0.72 * slide, 1.0, grown, color)
    + popped(vase, point(0.0, 0.0, 0.48), finish)
    + popped(plates, point(0.0, 1.0, 0.48), finish)
}

// The front of a low bookcase comes down like a drawbridge.
fn wall_bed(openness: F64, color: Paint) -> List<Solid> {
  raised = 0.25 * (1.0 - stage(openness, 0.0, 0.9))
  var parts = List<Solid>()
  for x in [(-0.44, 0.5), (0.5, 1.44)] {
    parts.push(block(x, (-0.36, 0.24), (0.0, 0.62), color))
    parts.push(block(x, (-0.39, 0.24), (0.62, 0.67), oak))
    parts.push(block(x, (0.24, 0.47), (0.0, 0.03), oak))
    parts.push(block(x, (0.47, 1.36), (0.03, 0.09), color).tipped(0.47, 0.03, raised))
    sheet = (max(x.0, -0.4), min(x.1, 1.4))
    parts.push(block(sheet, (0.51, 1.32), (0.09, 0.24), linen).tipped(0.47, 0.03, raised))
    handle = around((x.0 + x.1) / 2.0, 0.12)
    parts.push(block(handle, (1.08, 1.14), (0.005, 0.03), brass).tipped(0.47, 0.03, raised))
  }

  for i, hue in [8, 44, 190] {
    left = -0.3 + 0.11 * F64(i)
    parts.push(
      block((left, left + 0.1), (-0.24, 0.06), (0.67, 0.93 - 0.04 * F64(i)), paint(hue, 62, 60))
    )
  }

  parts.push(drum(1.1, -0.08, 0.1, (0.67, 0.8), tomato))
  parts.push(drum(1.1, -0.08, 0.15, (0.8, 0.94), paint(120, 36, 48)))
  pillow = [block((-0.34, -0.04), (0.66, 1.18), (0.24, 0.32), paint(color.hue, 50, 86))]
  parts + popped(pillow, point(-0.2, 0.92, 0.24), stage(openness, 0.85, 1.0))
}

// The lid lifts to hold the music, and the bass keys slide out of the side.
fn piano(openness: F64, color: Paint) -> List<Solid> {
  (lift, slide) = (0.24 * stage(openness, 0.0, 0.4), stage(openness, 0.25, 0.85))
  end = -0.42 - 0.98 * slide
  var parts: List<Solid> = [
    block(around(0.0, 0.42), (-0.34, 0.36), (0.0, 0.46), color),
    block(around(0.0, 0.12), (0.36, 0.44), (0.02, 0.06), brass),
    block(around(0.0, 0.42), (-0.3, 0.38), (0.52, 0.57), color).tipped(-0.3, 0.52, lift),
    block(around(0.0, 0.24), (-0.16, 0.26), (0.51, 0.52), linen).tipped(-0.3, 0.52, lift),
  ]

  parts.append(keys(-0.42, 0.42))
  if slide > 0.0 {
    parts.push(block((end, -0.42), (-0.16, 0.36), (0.36, 0.46), color))
    parts.push(block((end, min(end + 0.07, -0.42)), (-0.12, 0.32), (0.0, 0.36), color))
    parts.append(keys(end, -0.42))
  }

  parts + stool(0.0, 0.7 + 0.22 * slide, stage(openness, 0.3, 0.8), paint(color.hue, 45, 62))
}

fn keys(from: F64, to: F64) -> List<Solid> {
  var parts: List<Solid> = [block((from, to), (-0.1, 0.36), (0.46, 0.49), linen)]
  for key in [0, 1, 3, 4, 5] {
    x = from + 0.1 + 0.125 * F64(key)
    if x + 0.07 < to {
      parts.push(block((x, x + 0.07), (-0.1, 0.18), (0.49, 0.51), iron))
    }
  }

  parts
}

// Where a sleeper's head rests, and the quilt that covers the rest of them.
pub data Berth { head: Point, quilt: List<Solid> }

pub fn berth(kind: Kind, color: Paint) -> Berth? {
  match kind {
    :futon => Berth {
      head: point(0.0, 1.12, 0.3),
      quilt: runner(around(0.0, 0.3), (-0.28, 0.8), (0.12, 0.28), color)
        + [block(around(0.0, 0.31), (0.8, 0.94), (0.12, 0.29), linen)],
    }
    :mattress => Berth {
      head: point(0.0, 0.8, 0.42),
      quilt: runner(around(0.0, 0.31), (1.16, 2.3), (0.22, 0.38), color)
        + [block(around(0.0, 0.32), (1.02, 1.16), (0.22, 0.39), linen)],
    }
    :wall_bed => Berth {
      head: point(-0.12, 0.92, 0.44),
      quilt: [(0.1, 0.5), (0.5, 1.32)].map(x => block(x, (0.6, 1.24), (0.24, 0.4), color)),
    }
    else => none
  }
}

// How high above the floor someone's feet are while they use a piece.
pub table seat_height(kind: Kind) -> F64 {
  :kitchen => 0.06
  :tub     => 0.14
  else     => 0.22
}
