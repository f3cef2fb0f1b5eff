// Draws a tableau: the shell, the floor, and all that stands on it.
import ../rules/floor { Square, column_of, door, row_of }
import ../rules/furniture { Kind }
import ./camera { Point, center_of }
import ./props
import ./shell
import ./tableau { Figure, Prop, Tableau }
import ./figures
import ./daylight

type Subject = part(Prop, Square) | doll(Figure)
data Sprite { key id: Text, nearness: F64, subject: Subject }

fn sprites_of(scene: Tableau) -> List<Sprite> {
  var sprites = List<Sprite>()
  for prop in scene.props {
    for square in prop.squares {
      id = "{prop.piece.kind().name} {square}"
      sprites.push(Sprite {
        id,
        nearness: center_of(square).nearness(),
        subject: :part(prop, square),
      })
    }
  }

  // The sort is stable, so people come after the square that they're on.
  for figure in scene.figures {
    sprites.push(Sprite {
      id: figure.person.name,
      nearness: figure.nearness,
      subject: :doll(figure),
    })
  }

  sprites.sorted_by(sprite => (sprite.nearness * 1000.0).to_int_clamped(-10_000, 10_000))
}

// The piece that a press at this point of the floor would reach, if nothing were drawn over the
// room.
pub fn piece_over(scene: Tableau, spot: Point) -> Kind? {
  for sprite in reverse sprites_of(scene) {
    :part(prop, square) = sprite.subject else continue
    if prop.piece.stored.has(square) and props.part_hides(prop, square, spot) {
      return prop.piece.kind()
    }
  }

  none
}

// The children are drawn flat on the floor, with a hundred units to a square. The overlay is too,
// but it shows through the furniture.
pub view Room(
  scene: Tableau,
  children: view(),
  overlay: view() = view() {},
  on.press_square: (Square, PointerEvent),
  on.press_piece: (Kind, PointerEvent),
) {
  <shell.Shell minute={scene.minute} door_swing={scene.door_swing}/>
  <g transform={shell.floor_plane}>
    for square in 0..floor.square_count {
      <Tile square={Square(square)} on.press={on.press_square((Square(square), value))}/>
    }
    <g class="marks">children()</g>
  </g>
  for sprite in sprites_of(scene) {
    match sprite.subject {
      :part(prop, square) => <g
        class="part"
        class.unfolded={not prop.piece.stored.has(square)}
        data-kind={prop.piece.kind().name}
        data-square={floor.name_of(square)}
        on.pointerdown={if event.button == 0 { on.press_piece((prop.piece.kind(), event)) }}
      >
        <props.Part prop={prop} square={square}/>
      </g>
      :doll(figure) => <figures.Doll figure={figure}/>
    }
  }
  <Night scene={scene}/>
  <g class="marks" transform={shell.floor_plane}>overlay()</g>
  for figure in scene.figures key figure.person {
    if figure.waiting_for is some(other) { <figures.Thought figure={figure} other={other}/> }
  }
}

// The lamps are lit for as long as anyone is up.
view Night(scene: Tableau) {
  live is_lit = scene.figures.any(figure => figure.posture != :sleeping)

  <polygon
    class="night"
    class.lit={@is_lit}
    points={shell.silhouette}
    opacity={daylight.darkness(scene.minute)}
  />
}

pub fn corner_of(square: Square) -> Text {
  "translate({column_of(square) * 100} {row_of(square) * 100})"
}

view Tile(square: Square, on.press: PointerEvent) {
  <g
    class="tile"
    class.odd={square % 2 == 1}
    data-square={floor.name_of(square)}
    transform={corner_of(square)}
    on.pointerdown={if event.button == 0 { on.press(event) }}
  >
    <rect class="boards" width="100" height="100"/>
    <path
      class="grain"
      d={
        if square % 2 == 1 {
          "M 25 0 v 100 M 50 0 v 100 M 75 0 v 100"
        } else {
          "M 0 25 h 100 M 0 50 h 100 M 0 75 h 100"
        }
      }
    />
    if square == door {
      <rect class="mat" x="12" y="8" width="76" height="56" rx="8"/>
      <text class="mat-text" x="50" y="42">"HOME"</text>
    }
    <text class="name" x="93" y="93">{floor.name_of(square)}</text>
  </g>
}
