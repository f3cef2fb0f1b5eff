// The piece that the player has hold of, and the actions that move it, pick another or let it go.
// The buttons, the keys and a drag all act through these.
import ./playback
import ./forecast
import ./game
import ./rules/floor { Square }
import ./rules/furniture { Facing, Kind, Piece, Placement }
import ./rules/layout { Layout }
import ./scene/models { Motion }
import ./scene/tableau { Demonstration }
import ./story/arranging
import ./story/chapters { Chapter }
import ./story/words

var picked: Kind? = none
pub var demonstration: Demonstration? = none

// Why the last thing that the player tried didn't work.
pub var complaint: Text? = none

// Another tab may have gone back to a chapter that doesn't have the piece.
pub live selected = if @picked is some(kind) and game.chapter.furniture().has(kind) {
  @picked
} else {
  none
}

pub live selected_piece: Piece? = if @selected is some(kind) {
  game.layout.find(kind)
} else {
  none
}

pub live has_locked_piece = @selected is some(kind) and game.arrangement.is_locked(kind)

pub fn let_go() {
  @complaint = none
  @picked = none
  @demonstration = none
  demonstrate.stop()
}

// Reaching for the furniture puts the day away, since it's about to change.
pub fn select(kind: Kind?) {
  playback.put_away()
  let_go()
  @picked = kind
}

// Picks a piece, which shows how it opens.
pub fn pick(kind: Kind) {
  select(kind)
  demonstrate(kind)
}

action demonstrate(kind: Kind) {
  restart if running

  if Window.matches_media("(prefers-reduced-motion: reduce)") { return }
  await swing(kind, is_opening: true)
  await sleep(700ms)
  await swing(kind, is_opening: false)
  @demonstration = none
}

const swing_ms = 800.0

fn swing(kind: Kind, is_opening: Bool = false) {
  start = await Window.next_frame()
  var share = 0.0
  while share < 1.0 {
    share = min((await Window.next_frame() - start) / swing_ms, 1.0)
    openness = if is_opening { share } else { 1.0 - share }
    @demonstration = Demonstration { kind, motion: Motion { openness, is_opening } }
  }
}

// Picks what's stored on a square, or else puts the selected piece there.
pub fn press_square(square: Square) {
  if stored_on(square) is some(kind) { pick(kind) } else { put_on(square) }
}

pub fn stored_on(square: Square) -> Kind? {
  game.layout.pieces.first_where(piece => piece.stored.has(square))?.kind()
}

pub fn put_on(square: Square) {
  kind = @selected else return complain(words.pick_a_piece_first)
  attempt(kind, :put_on(square))
}

// Puts a piece down just as a drag has shown it.
pub fn land(piece: Piece) { attempt(piece.kind(), :land(piece)) }

pub fn turn() {
  if @selected_piece is some(piece) { attempt(piece.kind(), :turn(piece.placement)) }
}

pub fn slide(way: Facing) {
  if @selected is some(kind) { attempt(kind, :slide(way)) }
}

pub fn take_out() {
  if @selected is some(kind) { attempt(kind, :take_out) }
}

// The ways in which the player can move, turn or remove a piece.
type Attempt = put_on(Square) | land(Piece) | turn(from: Placement) | slide(Facing) | take_out

fn attempt(kind: Kind, wanted: Attempt) {
  if refuse_if_locked(kind) { return }

  match wanted {
    :put_on(square) => {
      piece = arranging.put_down(game.layout, kind, square) else return refuse_square(kind, square)
      settle(forecast.faced(piece))
    }
    :land(piece) => settle(piece)
    :turn(from) => {
      piece = arranging.turn(game.layout, from) else return complain(words.only_fits_one_way(kind))
      settle(piece)
    }
    :slide(way) => {
      piece = slid(kind, way) else return complain(words.no_room_that_way(kind))
      settle(forecast.faced(piece))
    }
    :take_out => {
      game.rearrange(game.layout.without(kind))
      select(none)
    }
  }
}

// A piece that's in the hall comes in, whichever the way.
fn slid(kind: Kind, way: Facing) -> Piece? {
  piece = game.layout.find(kind) else return arranging.anywhere(game.layout, kind)
  arranging.slide(game.layout, piece.placement, way)
}

fn settle(piece: Piece) {
  game.rearrange(layout_with(piece))
  pick(piece.kind())
}

// The piece's squares were clear when they were chosen, but another tab can store something there
// in the middle of a drag. The piece then stays where it was, in the preview and at the drop.
pub fn layout_with(piece: Piece) -> Layout { game.layout.with_piece(piece) else game.layout }

fn complain(reason: Str) { @complaint = reason }

// Returns true if the piece is locked, having said so.
pub fn refuse_if_locked(kind: Kind) -> Bool {
  is_locked = game.arrangement.is_locked(kind)
  if is_locked { complain(words.locked(kind)) }
  is_locked
}

pub fn refuse_square(kind: Kind, square: Square) {
  complain(words.why_not_here(game.layout, kind, square))
}

pub fn toggle_lock() {
  kind = @selected_piece?.kind() else return
  game.toggle_lock(kind)
  @complaint = none
}

pub fn take_hint() {
  hints = game.chapter.hints()
  if arranging.next_hint(game.arrangement, hints) is some(hint) {
    game.rearrange(hint.layout)
    pick(hint.kind)
  } else {
    // Hint is disabled at three stars, so only locks can leave it nothing to do.
    complain(words.unlock_for_a_hint(arranging.locked_against(game.arrangement, hints)))
  }
}

pub fn undo() {
  select(none)
  game.undo_change()
}

pub fn redo() {
  select(none)
  game.redo_change()
}

pub fn open_chapter(chapter: Chapter) {
  select(none)
  game.open(chapter)
}

pub fn run_or_pause() {
  let_go()
  playback.run_or_pause()
}

pub fn wind_to(minute: Int) {
  let_go()
  playback.go_to(minute)
}
