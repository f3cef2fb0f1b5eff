const gray = Paint { hue: 0, saturation: 0, lightness: 50 }

fn cube(x: F64, y: F64, z: F64) -> Solid { block((x, x + 1.0), (y, y + 1.0), (z, z + 1.0), gray) }

test "a block shows three sides, and its top is the brightest" {
  faces = cube(0.0, 0.0, 0.0).faces()
  expect faces.map(face => face.paint.lightness) == [50, 39, 45]
  expect faces[0].outline == "0.0,-75.0 85.0,-40.0 32.0,16.0 -53.0,-19.0"
}

test "what's behind, to the left or underneath is painted first" {
  (base, above, right, front) =
    (cube(0.0, 0.0, 0.0), cube(0.0, 0.0, 1.0), cube(1.0, 0.0, 0.0), cube(1.0, 1.0, 0.0))
  expect back_to_front([front, right, base]) == [base, right, front]
  expect back_to_front([above, base]) == [base, above]
}

test "half a turn lays a lid on the other side of its hinge" {
  flipped = cube(0.0, 0.0, 0.0).rolled(1.0, 1.0, 0.5).center()
  expect (flipped.x - 1.5).abs() < 0.001 and (flipped.z - 1.5).abs() < 0.001
}

test "a tilted board hides what lies on its far side" {
  board = block((0.0, 1.0), (0.0, 1.0), (0.0, 0.1), gray).tipped(0.0, 0.0, 0.22)
  sheet = block((0.0, 1.0), (0.0, 1.0), (0.1, 0.3), gray).tipped(0.0, 0.0, 0.22)
  expect back_to_front([board, sheet]) == [sheet, board]
}

test "a block hides the floor under it and behind it, but not in front or to the side" {
  spots = [(0.5, 0.5), (-0.3, -0.5), (-0.7, -1.1), (0.5, 1.1), (1.1, 0.5), (-0.5, 0.9)]
  expect spots.map(((x, y)) => cube(0.0, 0.0, 0.0).hides(point(x, y, 0.0)))
    == [true, true, false, false, false, false]
}
