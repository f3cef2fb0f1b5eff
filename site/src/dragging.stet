// Dragging a piece, from the list or about the room. The layout only changes at the drop, so a drag
// is one step to undo, and one that's interrupted leaves nothing behind.
import page
import ./forecast
import ./game
import ./hand
import ./rules/floor { Square }
import ./rules/furniture { Kind, Piece }
import ./scene/camera { Point }
import ./story/arranging
import ./swipes { Axis }

// A press that wanders by fewer pixels than this is only a click.
const slack = 6.0

// A piece that's dragged this many squares past a wall has left the room.
const margin = 0.9

type Spot = unmoved | at(Piece) | outside | locked

data Drag {
  kind: Kind,
  pointer: Int,
  start: (F64, F64),
  is_from_room: Bool,
  // Until a press on a card leaves the list, it only picks the piece.
  has_left_list: Bool = false,
  // The square of the Forecast mark that was pressed, if one was drawn over the piece.
  mark: Square?,
  // The way that a finger on a card may be scrolling, until it's known not to be.
  scrolling: Axis?,
  spot: Spot = :unmoved,
  // The last square that the piece was held over, whether or not it fitted.
  square: Square? = none,
  // Where the pointer is in the window, once it has moved.
  position: (F64, F64)? = none,
}

var drag: Drag? = none

pub live is_dragging = @drag is some(held) and held.position is not none

// The piece and the pointer's position, while the piece has nowhere to land.
pub live in_the_air: (Kind, (F64, F64))? = match @drag {
  some(Drag { kind, position: some(position), spot: :unmoved | :outside, .. }) => (kind, position)
  else => none
}

// The piece as it would land if it were dropped now.
pub live landing: Piece? = if @drag is some(Drag { spot: :at(piece), .. }) { piece } else { none }

// The layout as it would be if the piece were dropped now.
pub live layout = match @drag {
  some(Drag { spot: :at(piece), .. }) => hand.with_piece(piece)
  some(Drag { spot: :outside, kind, .. }) => game.layout.without(kind)
  else => game.layout
}

pub fn begin(
  kind: Kind,
  event: PointerEvent,
  is_from_room: Bool = false,
  mark: Square? = none,
  scrolls: Axis? = none,
) {
  if event.button != 0 or @is_dragging { return }
  @drag = Drag {
    kind,
    pointer: event.id,
    start: (event.client_x, event.client_y),
    is_from_room,
    mark,
    scrolling: if swipes.can_scroll(event) { scrolls } else { none },
  }
}

pub fn follow(event: PointerEvent) {
  var held = @drag else return
  distance = (event.client_x - held.start.0).abs() + (event.client_y - held.start.1).abs()
  if event.id != held.pointer or (held.position is none and distance < slack) { return }
  if held.scrolling is some(axis) and not swipes.is_across(axis, held.start, event) { return }

  hand.select(held.kind)
  held.scrolling = none
  held.position = (event.client_x, event.client_y)
  if not is_over(".tray", event) { held.has_left_list = true }
  if game.arrangement.is_locked(held.kind) {
    // The refusal waits for the drop, since a press on a card may never leave the list.
    held.spot = :locked
  } else if square_for(held, event) is some(square) {
    held.square = square
    if arranging.put_down(game.layout, held.kind, square) is some(piece) {
      held.spot = :at(forecast.faced(piece))
    } else if held.spot == :outside {
      held.spot = :unmoved
    }
  } else {
    held.square = none
    if held.is_from_room or held.spot != :unmoved { held.spot = :outside }
  }

  @drag = held
}

pub fn drop(event: PointerEvent) {
  if @drag?.pointer != event.id { return }

  // A finger that's lifted wasn't scrolling, whichever way it went.
  if edit @drag is some(lifted) and lifted.scrolling is not none {
    lifted.scrolling = none
    follow(event)
  }

  held = replace(edit @drag, none) else return
  if held.position is none and held.mark is some(square) { return hand.put_on(square) }
  match held.spot {
    :at(piece) => hand.settle(piece)
    :outside => {
      hand.select(held.kind)
      hand.take_out()
    }
    :locked => if held.is_from_room or held.has_left_list { _ = hand.refuse_if_locked(held.kind) }
    :unmoved => if held.square is some(square) { hand.refuse(held.kind, square) }
  }
}

pub fn cancel() { @drag = none }

// A button that's let go in another window is never reported.
task cancel_on_leaving {
  loop {
    await Window.wait_for(["blur"])
    cancel()
  }
}

fn is_over(panel: Str, event: PointerEvent) -> Bool {
  box = page.rect(panel) else return false
  0.0 <= event.client_x - box.x < box.width and 0.0 <= event.client_y - box.y < box.height
}

// The margin round the floor can reach under the next panel, where it doesn't count.
fn square_for(held: Drag, event: PointerEvent) -> Square? {
  if not is_over(".stage", event) { return none }
  square_near(try anchor_at(held, event))
}

// A piece in the room keeps its place under the pointer, though it may have been grabbed by its
// top.
fn anchor_at(held: Drag, event: PointerEvent) -> Point? {
  now = try floor_at(event.client_x, event.client_y)
  piece = game.layout.find(held.kind) else return now
  if not held.is_from_room { return now }
  moved = now.minus(try floor_at(held.start.0, held.start.1))
  camera.center_of(piece.placement.anchor).plus(moved)
}

// The square of floor under the pointer, whatever furniture stands in front of it.
pub fn square_under(event: PointerEvent) -> Square? {
  spot = try floor_at(event.client_x, event.client_y)
  floor.square_at(try spot.x.floor().to_int(), try spot.y.floor().to_int())
}

// The picture is centered in its element, and as large as will fit.
pub fn floor_at(client_x: F64, client_y: F64) -> Point? {
  box = try page.rect("#room")
  scale = min(box.width / camera.width, box.height / camera.height)
  camera.floor_under(
    camera.left + camera.width / 2.0 + (client_x - box.x - box.width / 2.0) / scale,
    camera.top + camera.height / 2.0 + (client_y - box.y - box.height / 2.0) / scale,
  )
}

fn square_near(spot: Point) -> Square? {
  if not (-margin < spot.x < F64(floor.columns) + margin) { return none }
  if not (-margin < spot.y < F64(floor.rows) + margin) { return none }
  floor.square_at(
    spot.x.floor().to_int_clamped(0, floor.columns - 1),
    spot.y.floor().to_int_clamped(0, floor.rows - 1),
  )
}
