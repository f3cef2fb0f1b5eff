// Draws the furniture, a square at a time.
import ../rules/floor { Square }
import ../rules/furniture { Kind }
import ./camera { Point, center_of }
import ./models { Motion }
import ./shell { Solids }
import ./solids { Solid }
import ./tableau { Prop }

fn solids_of(prop: Prop) -> List<Solid> {
  var parts = models.build(prop.piece.kind(), prop.motion)
  if prop.quilt is some(color) and models.berth(prop.piece.kind(), color) is some(berth) {
    parts.extend(berth.quilt)
  }

  parts.map(part => part.changed(corner => models.in_room(prop.piece.placement, corner)))
}

fn square_under(prop: Prop, solid: Solid) -> Square? {
  center = solid.center()
  prop.squares.min_by(square => {
    offset = center.minus(center_of(square))
    (offset.dot(offset) * 1000.0).to_int_clamped(0, 1_000_000)
  })
}

fn solids_over(prop: Prop, square: Square) -> List<Solid> {
  solids_of(prop).filter(solid => square_under(prop, solid) == square)
}

pub fn part_hides(prop: Prop, square: Square, spot: Point) -> Bool {
  solids_over(prop, square).any(solid => solid.hides(spot))
}

// The part of a piece that's over one square. Since no square holds two things, painting the
// squares from back to front is all it takes to hide what should be hidden.
pub view Part(prop: Prop, square: Square) {
  live parts = solids.back_to_front(solids_over(prop, square))

  <Solids solids={@parts}/>
}

// A piece by itself, at the size of an icon.
pub view Thumbnail(kind: Kind) {
  parts = solids.back_to_front(models.build(kind, Motion { openness: 1.0 }))
  corners = parts.flat_map(part => part.corners())
  (left, right) = extent(corners.map(corner => corner.across()))
  (top, bottom) = extent(corners.map(corner => corner.down()))

  <svg
    class="thumbnail"
    viewBox="{left - 12.0} {top - 12.0} {right - left + 24.0} {bottom - top + 24.0}"
    aria-hidden="true"
  >
    <Solids solids={parts}/>
  </svg>
}

fn extent(values: [F64]) -> (F64, F64) {
  var low = values[0], high = values[0]
  for value in values { (low, high) = (min(low, value), max(high, value)) }
  (low, high)
}
