// Dragging a piece, from the list or about the room. The layout only changes at the drop, so a drag
// is one step to undo, and one that's interrupted leaves nothing behind.
import ./forecast
import ./game
import ./hand
import ./pointer
import ./presses { Press }
import ./rules/floor { Square }
import ./rules/furniture { Kind, Piece }
import ./scene/camera { Point }
import ./story/arranging

// A piece that's dragged this many squares past a wall has left the room.
const margin = 0.9

// What was pressed: the piece's card in the list, the piece in the room, or a square's Forecast
// mark that's drawn over it.
pub type Handle = card | piece | mark(Square)

// What a drop would come to.
type Outcome =
  // A card's piece has had nowhere to land, and is off the floor, so it's only picked.
  | only_picked
  | lands(Piece)
  | does_not_fit(Square)
  | goes_to_the_hall
  | stays_locked

// `position` is where the pointer is in the window.
data Carry { position: (F64, F64), outcome: Outcome, has_left_list: Bool }

// While it's only pressed, it may yet turn out to be a click or a scroll.
type Phase = pressed | carried(Carry)

data Drag { kind: Kind, handle: Handle, press: Press, phase: Phase = :pressed }

var drag: Drag? = none

pub live is_dragging = @drag?.phase is some(:carried(_))

// The piece and the pointer's position, while the piece has nowhere to land.
pub live in_the_air: (Kind, (F64, F64))? = match @drag {
  some(Drag { kind, phase: :carried(carry), .. }) => match carry.outcome {
    :only_picked | :does_not_fit(_) | :goes_to_the_hall => (kind, carry.position)
    :lands(_) | :stays_locked => none
  }
  else => none
}

// The piece as it would land if it were dropped now.
pub live landing: Piece? = if @drag?.outcome() is some(:lands(piece)) { piece } else { none }

// The layout as it would be if the piece were dropped now.
pub live layout = match (@drag?.kind, @drag?.outcome()) {
  (_, some(:lands(piece))) => hand.layout_with(piece)
  (some(kind), some(:goes_to_the_hall)) => game.layout.without(kind)
  else => game.layout
}

pub fn begin(kind: Kind, handle: Handle, event: PointerEvent, scrolls: presses.Axis? = none) {
  if event.button != 0 or @is_dragging { return }
  @drag = Drag { kind, handle, press: Press(event, scrolls: scrolls) }
}

pub fn follow(event: PointerEvent) {
  held = @drag else return
  if not held.press.owns(event) { return }
  if held.phase == :pressed and not held.press.has_set_off(event) { return }

  hand.select(held.kind)
  @drag = Drag { ..held, phase: :carried(held.carry_to(event)) }
}

pub fn drop(event: PointerEvent) {
  held = @drag else return
  if not held.press.owns(event) { return }

  @drag = none
  match held.phase {
    :carried(carry) => put_down(held.kind, carry)

    // A finger that's lifted wasn't scrolling, whichever way it went.
    :pressed if held.press.may_scroll() and held.press.has_moved(event) => {
      hand.select(held.kind)
      put_down(held.kind, held.carry_to(event))
    }

    // It was a click. A card or a piece answers its own, but a mark had to wait and see.
    :pressed => if held.handle is :mark(square) { hand.put_on(square) }
  }
}

fn put_down(kind: Kind, carry: Carry) {
  match carry.outcome {
    :only_picked => {}
    :lands(piece) => hand.land(piece)
    :does_not_fit(square) => hand.refuse_square(kind, square)
    :goes_to_the_hall => {
      hand.select(kind)
      hand.take_out()
    }

    // A press on a card that never left the list wasn't an attempt to move its piece.
    :stays_locked => if carry.has_left_list { _ = hand.refuse_if_locked(kind) }
  }
}

pub fn cancel() { @drag = none }

// A button that's let go in another window is never reported.
task cancel_on_leaving {
  loop {
    await Window.wait_for(["blur"])
    cancel()
  }
}

fn Drag.outcome(self) -> Outcome? {
  if @phase is :carried(carry) { carry.outcome } else { none }
}

// How things stand once the pointer has come this far.
fn Drag.carry_to(self, event: PointerEvent) -> Carry {
  had_left_list = @handle != :card or (@phase is :carried(carry) and carry.has_left_list)
  Carry {
    position: (event.client_x, event.client_y),
    outcome: @outcome_at(event),
    has_left_list: had_left_list or not pointer.is_over(".tray", event),
  }
}

fn Drag.outcome_at(self, event: PointerEvent) -> Outcome {
  if game.arrangement.is_locked(@kind) { return :stays_locked }

  before = @outcome() else :only_picked
  square = @square_at(event) else {
    has_no_landing = before is :only_picked | :does_not_fit(_)
    return if @handle == :card and has_no_landing { :only_picked } else { :goes_to_the_hall }
  }

  if arranging.put_down(game.layout, @kind, square) is some(piece) {
    return :lands(forecast.faced(piece))
  }

  // Over a square where it doesn't fit, a piece stays where it was last shown.
  if before is :lands(_) | :stays_locked { before } else { :does_not_fit(square) }
}

// The margin round the floor can reach under the next panel, where it doesn't count.
fn Drag.square_at(self, event: PointerEvent) -> Square? {
  if not pointer.is_over(".stage", event) { return none }
  square_near(try @anchor_at(event))
}

// A piece in the room keeps its place under the pointer, though it may have been grabbed by its
// top.
fn Drag.anchor_at(self, event: PointerEvent) -> Point? {
  now = try pointer.floor_at(event.client_x, event.client_y)
  piece = game.layout.find(@kind) else return now
  if @handle == :card { return now }
  moved = now.minus(try pointer.floor_at(@press.start.0, @press.start.1))
  camera.center_of(piece.placement.anchor).plus(moved)
}

fn square_near(spot: Point) -> Square? {
  if not (-margin < spot.x < F64(floor.columns) + margin) { return none }
  if not (-margin < spot.y < F64(floor.rows) + margin) { return none }
  floor.square_at(
    spot.x.floor().to_int_clamped(0, floor.columns - 1),
    spot.y.floor().to_int_clamped(0, floor.rows - 1),
  )
}
