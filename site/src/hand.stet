// The piece that the player has hold of, and all that they can do with it.
import ./playback
import ./forecast
import ./game
import ./rules/floor { Square }
import ./rules/furniture { Facing, Kind, Piece }
import ./rules/layout { Layout }
import ./scene/models { Motion }
import ./scene/tableau { Demonstration }
import ./story/arranging
import ./story/words

var picked: Kind? = none
pub var demonstration: Demonstration? = none

// Why the last thing that the player tried didn't work.
pub var complaint: Text? = none

// Another tab may have gone back to a chapter that doesn't have the piece.
pub live selected = if @picked is some(kind) and game.chapter.furniture().has(kind) {
  @picked
} else {
  none
}

pub live selected_piece: Piece? = if @selected is some(kind) {
  game.layout.find(kind)
} else {
  none
}

pub live has_locked_piece = @selected is some(kind) and game.arrangement.is_locked(kind)

pub fn let_go() {
  @complaint = none
  @picked = none
  @demonstration = none
  demonstrate.stop()
}

// Reaching for the furniture puts the day away, since it's about to change.
pub fn select(kind: Kind?) {
  playback.put_away()
  let_go()
  @picked = kind
}

// Picks a piece, which shows how it opens.
pub fn pick(kind: Kind) {
  select(kind)
  demonstrate(kind)
}

action demonstrate(kind: Kind) {
  restart if running

  if Window.matches_media("(prefers-reduced-motion: reduce)") { return }
  await swing(kind, is_opening: true)
  await sleep(700ms)
  await swing(kind, is_opening: false)
  @demonstration = none
}

const swing_ms = 800.0

fn swing(kind: Kind, is_opening: Bool = false) {
  start = await Window.next_frame()
  var share = 0.0
  while share < 1.0 {
    share = min((await Window.next_frame() - start) / swing_ms, 1.0)
    openness = if is_opening { share } else { 1.0 - share }
    @demonstration = Demonstration { kind, motion: Motion { openness, is_opening } }
  }
}

pub fn with_piece(piece: Piece) -> Layout { game.layout.with_piece(piece) else game.layout }

// Returns true if the piece is locked, having said so.
pub fn refuse_if_locked(kind: Kind) -> Bool {
  is_locked = game.arrangement.is_locked(kind)
  if is_locked { @complaint = words.locked(kind) }
  is_locked
}

pub fn settle(piece: Piece) {
  // Another tab may have locked it during a drag.
  if refuse_if_locked(piece.kind()) { return }
  game.rearrange(with_piece(piece))
  pick(piece.kind())
}

fn settle_or_complain(piece: Piece?, reason: Str) {
  if piece is some(found) { settle(found) } else { @complaint = reason }
}

pub fn refuse(kind: Kind, square: Square) {
  @complaint = words.why_not_here(game.layout, kind, square)
}

// Picks what's stored on a square, or else puts the selected piece there.
pub fn press_square(square: Square) {
  if stored_on(square) is some(kind) { pick(kind) } else { put_on(square) }
}

pub fn stored_on(square: Square) -> Kind? {
  game.layout.pieces.first_where(piece => piece.stored.has(square))?.kind()
}

pub fn put_on(square: Square) {
  kind = @selected else {
    @complaint = "Pick a piece first, and then a square for it."
    return
  }

  if refuse_if_locked(kind) { return }
  if arranging.put_down(game.layout, kind, square) is some(piece) {
    settle(forecast.faced(piece))
  } else {
    refuse(kind, square)
  }
}

pub fn turn() {
  piece = @selected_piece else return
  if refuse_if_locked(piece.kind()) { return }
  settle_or_complain(
    arranging.turn(game.layout, piece.placement),
    "That's the only way the {piece.kind().noun} fits here.",
  )
}

pub fn slide(way: Facing) {
  kind = @selected else return
  if refuse_if_locked(kind) { return }
  moved = if @selected_piece is some(piece) {
    arranging.slide(game.layout, piece.placement, way)
  } else {
    arranging.anywhere(game.layout, kind)
  }

  settle_or_complain(
    moved.map(piece => forecast.faced(piece)),
    "There's no room for the {kind.noun} that way.",
  )
}

pub fn take_out() {
  kind = @selected else return
  if refuse_if_locked(kind) { return }
  game.rearrange(game.layout.without(kind))
  select(none)
}

pub fn toggle_lock() {
  kind = @selected_piece?.kind() else return
  game.toggle_lock(kind)
  @complaint = none
}

pub fn take_hint() {
  hints = game.chapter.hints()
  if arranging.next_hint(game.arrangement, hints) is some(hint) {
    game.rearrange(hint.layout)
    pick(hint.kind)
  } else {
    // Hint is disabled at three stars, so only locks can leave it nothing to do.
    @complaint = words.unlock_for_a_hint(arranging.locked_against(game.arrangement, hints))
  }
}

pub fn undo() {
  select(none)
  game.undo_change()
}

pub fn redo() {
  select(none)
  game.redo_change()
}
