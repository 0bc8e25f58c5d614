// The keyboard's shortcuts.
import widgets/shortcuts { Command }
import ./game
import ./pointer
import ./walk

pub type Action = walk | lengthen | shorten | remove | deselect | undo | redo

pub const commands: List<Command<Action>> = [
  Command { id: Action.walk, label: "Send her across, or stop", keys: "w" },
  Command { id: Action.lengthen, label: "Lengthen the rope, or slide the knot", keys: "plus" },
  Command { id: Action.shorten, label: "Shorten the rope, or slide the knot back", keys: "-" },
  Command { id: Action.remove, label: "Remove the rope", keys: "delete" },
  Command { id: Action.deselect, label: "Let go", keys: "escape" },
  Command { id: Action.undo, label: "Undo", keys: "mod+z" },
  Command { id: Action.redo, label: "Redo", keys: "mod+shift+z" },
]

// On many keyboards, these are the keys that are marked + and Delete.
const aliases: List<Command<Action>> = [
  Command { id: Action.lengthen, label: "Lengthen", keys: "=" },
  Command { id: Action.remove, label: "Remove", keys: "backspace" },
]

var listener = shortcuts.Listener()

pub fn press(event: KeyEvent) {
  action = @listener.press(event, commands + aliases) else return
  if action != :walk or not event.repeat { run(action) }
}

pub fn run(action: Action) {
  match action {
    :walk => walk.toggle()
    :lengthen => game.nudge(1)
    :shorten => game.nudge(-1)
    :remove => if game.selection is some(:rope(index)) { game.remove(index) }
    :undo => game.undo_change()
    :redo => game.redo_change()
    :deselect => {
      pointer.cancel()
      game.select(none)
    }
  }
}

// Takes the keys for Undo and Redo from a text field, where `press` doesn't act on them. The
// browser mustn't have them, since a field's own history runs back through edits that have been
// made.
pub fn undo_or_redo(event: KeyEvent) -> Action? {
  if not event.in_text_field { return none }

  // The listener leaves a text field the keys that edit text, and these are among them. So it's
  // asked what they would mean anywhere else.
  elsewhere = KeyEvent { ..event, in_text_field: false }
  @listener.press(elsewhere, commands.filter(command => command.id is :undo | :redo))
}
