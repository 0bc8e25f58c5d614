// In the editor's fields, the keys for Undo and Redo are the game's, unless something is half
// typed. Each field says in its `data-entered` what was last entered there.
import browser
import ../keys

pub fn press_key(event: KeyEvent) {
  focused = browser.event_of(event.handle)?.target?.as<HTMLInputElement>() else return
  action = keys.undo_or_redo(event) else return
  half_typed = entered_with(focused).filter(field => is_half_typed(field))
  if half_typed.is_empty() {
    keys.run(action)
  } else if action == :undo {
    for field in half_typed { drop_typing(field) }
    focused.focus()
  }
}

// A form's fields are entered together, and any other field by itself.
fn entered_with(field: HTMLInputElement) -> List<HTMLInputElement> {
  form = field.form else return [field]
  form.list().filter_map(control => control.as<HTMLInputElement>())
}

fn last_entered(field: HTMLInputElement) -> Text {
  field.get_attribute("data-entered") else panic("the field doesn't say what was entered")
}

// A field is half typed if it doesn't hold what was last entered. 0400 is as good as 400. A form
// can't have entered what it marks as invalid, such as 400.0.
fn is_half_typed(field: HTMLInputElement) -> Bool {
  if field.form is not none and not field.validity.valid { return true }
  entered = last_entered(field)
  field.value != entered and field.value_as_number != entered.to_float()
}

// If its value were just set, the browser would take the old typing to be still under way.
fn drop_typing(field: HTMLInputElement) {
  field.select()
  _ = document.exec_command(:insert_text, last_entered(field))
}
