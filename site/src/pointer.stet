// Turns presses and drags on the picture into changes to the rig.
import widgets/toasts
import ./game
import ./rules/aim { Grip }
import ./rules/level
import ./rules/vector { Vector, xy }
import ./walk

// A drag keeps positions and not holds, since the rig may change before it ends.
data Drag { id: Int, from: Vector, has_moved: Bool = false }

var drag: Drag? = none
var position: Vector? = none

// How near, in feet, the pointer has to be to take hold of something.
var radius = 0.0

pub live hovered = if walk.phase == :walking { none } else { grip_near(@position) }
live held = grip_near(@drag?.from)

fn grip_near(at: Vector?) -> Grip? { aim.nearest(walk.grips, try at, @radius) }

// The ends of the rope that's being drawn.
pub fn new_rope() -> (Vector, Vector)? {
  if @drag?.has_moved != true { return none }
  (try @held?.position, @hovered?.position else try @position)
}

fn follow(event: PointerEvent) -> Vector {
  feet_per_pixel = level.width / event.width
  at = xy(event.x, event.y) * feet_per_pixel
  @radius = (if event.touch { 22.0 } else { 17.0 }) * feet_per_pixel
  @position = at
  at
}

fn is_second_finger(event: PointerEvent) -> Bool { @drag is some(drag) and drag.id != event.id }

pub fn press(event: PointerEvent) {
  // While she walks, the web moves too much to take hold of.
  if walk.phase == :walking or event.button != 0 or is_second_finger(event) { return }
  from = follow(event)
  @drag = Drag { id: event.id, from }
}

pub fn move(event: PointerEvent) {
  if is_second_finger(event) { return }
  at = follow(event)
  if edit @drag is some(drag) and drag.from.distance_to(at) > @radius { drag.has_moved = true }
}

pub fn release(event: PointerEvent) {
  if @drag is none or is_second_finger(event) { return }
  move(event)
  (from, to, has_moved) = (@held, @hovered, @drag?.has_moved == true)
  cancel()

  // She may have set off since the press.
  if walk.phase == :walking { return }
  if not has_moved {
    game.select(from)
    return
  }

  match (from, to) {
    (some(near), some(far)) => if near != far { game.tie(near, far) }
    (some(_), none) => toasts.show("End a rope on an anchor, a knot or another rope.", duration: 3s)
    (none, _) => toasts.show("Start a rope from an anchor, a knot or another rope.", duration: 3s)
  }
}

pub fn leave() {
  if @drag is none { @position = none }
}

pub fn cancel() {
  @drag = none
  @position = none
}
