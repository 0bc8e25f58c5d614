// While rigging, a click picks a rope or a knot, and a drag ties a rope.
import widgets/toasts
import ../game
import ../picture
import ../pointer
import ../rules/aim { Grip }
import ../rules/rig { Point }
import ../rules/vector { Vector }
import ../walk

// A press that stays within the pointer's radius is a click.
const tremor = 1.0

// The anchor or knot that the latest press was on, which may have swung away since. Any other
// press is known only by its position, since the rig may change before it ends.
var pressed_point: Point? = none

// What a press here would take hold of.
fn grip_at(position: Vector) -> Grip? {
  grip_of(picture.point_at(position, pointer.pixel), position)
}

// The point's own grip, if it's still in the web, or else the nearest within the pointer's radius.
fn grip_of(point: Point?, position: Vector) -> Grip? {
  walk.grips.first_where(grip => grip.hold is :at(found) and found == point)
    else aim.nearest(walk.grips, position, pointer.radius)
}

pub live hovered: Grip? = match pointer.position {
  some(position) if walk.phase != :walking => grip_at(position)
  else => none
}

live held: Grip? = if pointer.pressed is some(it) { grip_of(@pressed_point, it.from) } else { none }

// The ends of the rope that's being drawn.
pub fn new_rope() -> (Vector, Vector)? {
  (_, to) = try pointer.drag()
  (try @held?.position, @hovered?.position else to)
}

pub fn press(event: PointerEvent) {
  from = pointer.press(event, tremor) else return
  @pressed_point = picture.point_at(from, pointer.pixel)
}

pub fn release(event: PointerEvent) {
  (ended, to) = pointer.release(event) else return
  first = grip_of(@pressed_point, ended.from)
  if not ended.has_moved {
    game.select(first)
    return
  }

  match (first, grip_at(to)) {
    (some(near), some(far)) => if near != far { game.tie(near, far) }
    (some(_), none) => toasts.show("End a rope on an anchor, a knot or another rope.", duration: 3s)
    (none, _) => toasts.show("Start a rope from an anchor, a knot or another rope.", duration: 3s)
  }
}
