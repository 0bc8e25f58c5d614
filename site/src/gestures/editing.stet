// While editing, a drag moves A, B, a rock's tip or a flag, and a click does nothing.
import widgets/toasts
import ../game
import ../pointer
import ../rules/handle { Handle }
import ../rules/vector { Vector }
import ../walk

// This is small, since a setter may want to move something by a single foot.
const tremor = 0.25

pub live handles: List<Handle> = match game.own {
  some(custom) if walk.phase != :walking => handle.all_of(custom.layout)
  else => []
}

fn handle_at(position: Vector?) -> Handle? {
  handle.nearest(@handles, try position, pointer.radius)
}

pub live hovered = handle_at(pointer.position)

// The handle that's being dragged, where it is and where it would be dropped.
pub fn carried() -> (Handle, Handle)? {
  (from, to) = try pointer.drag()
  held = try handle_at(from)
  (held, held.moved_by(to - from))
}

pub fn press(event: PointerEvent) { _ = pointer.press(event, tremor) }

pub fn release(event: PointerEvent) {
  (ended, to) = pointer.release(event) else return
  if not ended.has_moved { return }
  match handle_at(ended.from) {
    some(held) => game.apply(:move(held.part, held.moved_by(to - ended.from).place))
    none => toasts.show("Drag A, B, a rock's tip or a flag.", duration: 3s)
  }
}
