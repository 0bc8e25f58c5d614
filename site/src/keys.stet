// The keyboard's shortcuts.
import widgets/shortcuts { Command }
import ./game
import ./pointer
import ./walk

pub type Action = walk | lengthen | shorten | remove | deselect | undo | redo

pub const commands: List<Command<Action>> = [
  Command { id: Action.walk, label: "Send her across, or stop", keys: "w" },
  Command { id: Action.lengthen, label: "Lengthen the rope, or slide the knot", keys: "plus" },
  Command { id: Action.shorten, label: "Shorten the rope, or slide the knot back", keys: "-" },
  Command { id: Action.remove, label: "Remove the rope", keys: "delete" },
  Command { id: Action.deselect, label: "Let go", keys: "escape" },
  Command { id: Action.undo, label: "Undo", keys: "mod+z" },
  Command { id: Action.redo, label: "Redo", keys: "mod+shift+z" },
]

// On many keyboards, these are the keys that are marked + and Delete.
const aliases: List<Command<Action>> = [
  Command { id: Action.lengthen, label: "Lengthen", keys: "=" },
  Command { id: Action.remove, label: "Remove", keys: "backspace" },
]

var listener = shortcuts.Listener()

pub fn press(event: KeyEvent) {
  match @listener.press(event, commands + aliases) else return {
    :walk => if not event.repeat { walk.toggle() }
    :lengthen => game.nudge(1)
    :shorten => game.nudge(-1)
    :remove => if game.selection is some(:rope(index)) { game.remove(index) }
    :undo => game.undo_change()
    :redo => game.redo_change()
    :deselect => {
      pointer.cancel()
      game.select(none)
    }
  }
}

// In the editor's fields, Undo and Redo are the game's, unless something is half typed. The browser
// never gets those keys, since its own history runs back through edits that have been made.
pub fn press_in_field(event: KeyEvent, is_half_typed: Bool, drop_typing: fn()) {
  if not event.in_text_field { return }
  steps = commands.filter(command => command.id is :undo | :redo)
  match @listener.press(KeyEvent { ..event, in_text_field: false }, steps) else return {
    :undo => if is_half_typed { drop_typing() } else { game.undo_change() }
    else => if not is_half_typed { game.redo_change() }
  }
}
