// Everything that's in the room at one instant, ready to draw.
import ../story/people { Person }
import ./camera { Point }
import ../rules/floor { Square }
import ../rules/furniture { Kind, Piece }
import ../rules/layout { Layout }
import ./models { Motion }
import ./solids { Paint }

// A piece as it looks now. It has a quilt while someone is asleep in it.
pub data Prop { piece: Piece, squares: List<Square>, motion: Motion, quilt: Paint? = none }

pub type Posture = standing | cooking | sitting | playing | bathing | sleeping

// `spot` is where their feet are, or their head if they're asleep.
pub data Figure {
  person: Person,
  spot: Point,
  nearness: F64,
  posture: Posture,
  opacity: F64 = 1.0,
  waiting_for: Person? = none,
}

pub data Tableau {
  minute: F64 = 0.0,
  props: List<Prop>,
  figures: List<Figure> = [],
  door_swing: F64 = 0.0,
}

// One piece shows how it opens, while the rest are stowed.
pub data Demonstration { kind: Kind, motion: Motion }

// The newcomer waits on the doormat, which is the one square that furniture never takes.
pub fn of_layout(layout: Layout, newcomer: Person, shown: Demonstration?) -> Tableau {
  props = layout.pieces.map(piece => {
    has_room = layout.in_the_way(piece.kind(), piece.sweep) is none
    if shown is some(demonstration) and demonstration.kind == piece.kind() and has_room {
      return Prop { piece, squares: piece.sweep, motion: demonstration.motion }
    }

    Prop { piece, squares: piece.stored, motion: Motion { openness: 0.0 } }
  })

  spot = camera.center_of(floor.door)
  figure = Figure { person: newcomer, spot, nearness: spot.nearness(), posture: :standing }
  Tableau { props, figures: [figure], door_swing: 1.0 }
}
