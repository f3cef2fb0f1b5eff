// The keyboard's shortcuts.
import widgets/shortcuts { Command }
import ./dragging
import ./game
import ./hand
import ./rules/furniture { Facing }
import ./suggest

pub type Shortcut =
  | slide(Facing)
  | turn
  | take_out
  | toggle_lock
  | let_go
  | drop_offer
  | undo
  | redo
  | run_or_pause

const for_the_piece: List<Command<Shortcut>> = [
  Command { id: :slide(:left), label: "Move the piece left", keys: "left" },
  Command { id: :slide(:right), label: "Move it right", keys: "right" },
  Command { id: :slide(:back), label: "Move it back", keys: "up" },
  Command { id: :slide(:front), label: "Move it forward", keys: "down" },
  Command { id: :turn, label: "Turn it", keys: "r" },
  Command { id: :take_out, label: "Take it out", keys: "delete" },
  Command { id: :toggle_lock, label: "Lock or unlock it", keys: "l" },
  Command { id: :let_go, label: "Let go of it", keys: "escape" },
]

const for_an_offer: List<Command<Shortcut>> = [
  Command { id: :drop_offer, label: "Drop a suggestion", keys: "escape" },
]

const for_any_time: List<Command<Shortcut>> = [
  Command { id: :run_or_pause, label: "Run or pause the day", keys: "p" },
  Command { id: :undo, label: "Undo", keys: "mod+z" },
  Command { id: :redo, label: "Redo", keys: "mod+shift+z" },
]

pub const all: List<Command<Shortcut>> = for_the_piece + for_any_time

var listener = shortcuts.Listener()

pub fn press(event: KeyEvent) {
  var commands = copy for_any_time

  // The earlier command gets a key, so Escape drops an offer before it lets go of a piece.
  if suggest.reply is not none { commands.extend(for_an_offer) }
  if hand.selected is not none {
    commands.extend(for_the_piece)

    // This is the key that a Mac calls Delete.
    commands.push(Command { id: :take_out, label: "Take it out", keys: "backspace" })
  }

  shortcut = @listener.press(event, commands) else return

  // A key ends a drag, since the drop would otherwise overrule it.
  dragging.cancel()
  match shortcut {
    :slide(way) => hand.slide(way)
    :turn => hand.turn()
    :take_out => hand.take_out()
    :toggle_lock => hand.toggle_lock()
    :let_go => hand.select(none)
    :drop_offer => suggest.drop()
    :undo => hand.undo()
    :redo => hand.redo()
    :run_or_pause => hand.run_or_pause()
  }
}
