// Turns presses and drags on the picture into changes to the rig, or while editing, to the layout.
import widgets/toasts
import ./game
import ./rules/aim { Grip, Handle }
import ./rules/level
import ./rules/vector { Vector, xy }
import ./walk

// A drag keeps positions and not holds, since the rig may change before it ends.
data Drag { id: Int, from: Vector, has_moved: Bool = false }

var drag: Drag? = none
var position: Vector? = none

// How near, in feet, the pointer has to be to take hold of something.
var radius = 0.0

pub live hovered = if walk.phase == :walking { none } else { grip_near(@position) }
live held = grip_near(@drag?.from)

pub live handles: List<Handle> = match game.own {
  some(crossing) if game.is_editing and walk.phase != :walking => aim.handles(crossing.layout)
  else => []
}

pub live hovered_handle = handle_near(@position)

fn grip_near(at: Vector?) -> Grip? {
  if game.is_editing { none } else { aim.nearest(walk.grips, try at, @radius) }
}

fn handle_near(at: Vector?) -> Handle? { aim.nearest_handle(@handles, try at, @radius) }

// The handle that's being dragged, where it is and where it would be dropped.
pub fn carried() -> (Handle, Handle)? {
  if @drag?.has_moved != true { return none }
  from = try @drag?.from
  handle = try handle_near(from)
  (handle, handle.moved_by((try @position) - from))
}

// The ends of the rope that's being drawn.
pub fn new_rope() -> (Vector, Vector)? {
  if @drag?.has_moved != true { return none }
  (try @held?.position, @hovered?.position else try @position)
}

fn follow(event: PointerEvent) -> Vector {
  feet_per_pixel = level.width / event.width
  at = xy(event.x, event.y) * feet_per_pixel
  @radius = (if event.touch { 22.0 } else { 17.0 }) * feet_per_pixel
  @position = at
  at
}

fn is_second_finger(event: PointerEvent) -> Bool { @drag is some(drag) and drag.id != event.id }

pub fn press(event: PointerEvent) {
  // While she walks, the web moves too much to take hold of.
  if walk.phase == :walking or event.button != 0 or is_second_finger(event) { return }
  from = follow(event)
  @drag = Drag { id: event.id, from }
}

pub fn move(event: PointerEvent) {
  if is_second_finger(event) { return }
  at = follow(event)

  // A setter may want to move something by a single foot.
  tremor = if game.is_editing { @radius / 4.0 } else { @radius }
  if edit @drag is some(drag) and drag.from.distance_to(at) > tremor { drag.has_moved = true }
}

pub fn release(event: PointerEvent) {
  if @drag is none or is_second_finger(event) { return }
  move(event)
  (from, to, has_moved) = (@held, @hovered, @drag?.has_moved == true)
  dropped = carried()
  cancel()

  // She may have set off since the press.
  if walk.phase == :walking { return }
  if not has_moved {
    game.select(from)
    return
  }

  if game.is_editing {
    match dropped {
      some((_, handle)) => game.apply(:move(handle.part, handle.place))
      none => toasts.show("Drag A, B, a rock's tip or a flag.", duration: 3s)
    }

    return
  }

  match (from, to) {
    (some(near), some(far)) => if near != far { game.tie(near, far) }
    (some(_), none) => toasts.show("End a rope on an anchor, a knot or another rope.", duration: 3s)
    (none, _) => toasts.show("Start a rope from an anchor, a knot or another rope.", duration: 3s)
  }
}

pub fn leave() {
  if @drag is none { @position = none }
}

pub fn cancel() {
  @drag = none
  @position = none
}
