// Turns presses and drags on the picture into changes to the rig, or while editing, to the layout.
import widgets/toasts
import ./draw/anchors
import ./draw/pen
import ./draw/ropes
import ./game
import ./rules/aim { Dot, Grip, Handle }
import ./rules/level
import ./rules/rig { Point }
import ./rules/vector { Vector, xy }
import ./rules/web { Web }
import ./walk

// A drag keeps positions and not holds, since the rig may change before it ends. But if it
// began on an anchor or a knot, it keeps that `point` for as long as there is one.
data Drag { id: Int, from: Vector, point: Point?, has_moved: Bool = false }

var drag: Drag? = none
var position: Vector? = none

// How near, in feet, the pointer has to be to take hold of something.
var radius = 0.0

// The pen's pixel, on the picture that's being pointed at.
var pixel = 0.0

// The web as it was last drawn, which may be swinging or falling.
var drawn: Web? = none

pub fn note_drawn(shown: Web) { @drawn = shown }

pub live hovered = if walk.phase == :walking {
  none
} else {
  grip_for(point_under(@position), @position)
}

live held = grip_for(@drag?.point, @drag?.from)

pub live handles: List<Handle> = match game.own {
  some(crossing) if game.is_editing and walk.phase != :walking => aim.handles(crossing.layout)
  else => []
}

pub live hovered_handle = handle_near(@position)

// A knot that's on the move is found where it's drawn, or else where it will be once it rests.
fn point_under(at: Vector?) -> Point? {
  pointer = try at
  aim.point_under(dots_of(@drawn else walk.shown), pointer)
    else aim.point_under(dots_of(walk.shown), pointer)
}

fn dots_of(shown: Web) -> List<Dot> {
  anchors.dots(game.level, @pixel) + ropes.knot_dots(game.level, shown, @pixel)
}

// The grip of the point that's under the pointer, or else whatever is near it.
fn grip_for(point: Point?, at: Vector?) -> Grip? {
  if game.is_editing { return none }
  under = walk.grips.first_where(grip => grip.hold is :at(found) and found == point)
  under else aim.nearest(walk.grips, try at, @radius)
}

fn handle_near(at: Vector?) -> Handle? { aim.nearest_handle(@handles, try at, @radius) }

// The handle that's being dragged, where it is and where it would be dropped.
pub fn carried() -> (Handle, Handle)? {
  if @drag?.has_moved != true { return none }
  from = try @drag?.from
  handle = try handle_near(from)
  (handle, handle.moved_by((try @position) - from))
}

// The ends of the rope that's being drawn.
pub fn new_rope() -> (Vector, Vector)? {
  if @drag?.has_moved != true { return none }
  (try @held?.position, @hovered?.position else try @position)
}

fn follow(event: PointerEvent) -> Vector {
  feet_per_pixel = level.width / event.width
  at = xy(event.x, event.y) * feet_per_pixel
  @radius = (if event.touch { 22.0 } else { 17.0 }) * feet_per_pixel
  @pixel = pen.pixel_for(event.width.round())
  @position = at
  at
}

fn is_second_finger(event: PointerEvent) -> Bool { @drag is some(drag) and drag.id != event.id }

pub fn press(event: PointerEvent) {
  // While she walks, the web moves too much to take hold of.
  if walk.phase == :walking or event.button != 0 or is_second_finger(event) { return }
  from = follow(event)
  @drag = Drag { id: event.id, from, point: point_under(from) }
}

pub fn move(event: PointerEvent) {
  if is_second_finger(event) { return }
  at = follow(event)

  // A setter may want to move something by a single foot.
  tremor = if game.is_editing { @radius / 4.0 } else { @radius }
  if edit @drag is some(drag) and drag.from.distance_to(at) > tremor { drag.has_moved = true }
}

pub fn release(event: PointerEvent) {
  if @drag is none or is_second_finger(event) { return }
  move(event)
  (from, to, has_moved) = (@held, @hovered, @drag?.has_moved == true)
  dropped = carried()
  cancel()

  // She may have set off since the press.
  if walk.phase == :walking { return }
  if not has_moved {
    game.select(from)
    return
  }

  if game.is_editing {
    match dropped {
      some((_, handle)) => game.apply(:move(handle.part, handle.place))
      none => toasts.show("Drag A, B, a rock's tip or a flag.", duration: 3s)
    }

    return
  }

  match (from, to) {
    (some(near), some(far)) => if near != far { game.tie(near, far) }
    (some(_), none) => toasts.show("End a rope on an anchor, a knot or another rope.", duration: 3s)
    (none, _) => toasts.show("Start a rope from an anchor, a knot or another rope.", duration: 3s)
  }
}

pub fn leave() {
  if @drag is none { @position = none }
}

pub fn cancel() {
  @drag = none
  @position = none
}
