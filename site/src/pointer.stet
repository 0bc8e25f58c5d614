// Follows the mouse or a finger over the picture, in the level's feet. What a press means is up to
// the gesture that the stage hands it to, which is one of those in gestures/.
import ./draw/pen
import ./rules/level
import ./rules/vector { Vector, xy }
import ./walk

// It's a click until the pointer strays from where it was pressed by more than `tremor`, which is a
// share of the radius.
pub data Press { id: Int, from: Vector, tremor: F64, has_moved: Bool = false }

pub var pressed: Press? = none
pub var position: Vector? = none

// How near, in feet, the pointer has to be to take hold of something.
pub var radius = 0.0

// The pen's pixel, on the picture that's being pointed at.
pub var pixel = 0.0

// Where the drag that's under way began, and where it has got to.
pub fn drag() -> (Vector, Vector)? {
  if @pressed?.has_moved != true { return none }
  (try @pressed?.from, try @position)
}

fn follow(event: PointerEvent) -> Vector {
  feet_per_pixel = level.width / event.width
  at = xy(event.x, event.y) * feet_per_pixel
  @radius = (if event.touch { 22.0 } else { 17.0 }) * feet_per_pixel
  @pixel = pen.pixel_for(event.width.round())
  @position = at
  at
}

fn is_second_finger(event: PointerEvent) -> Bool {
  @pressed is some(first) and first.id != event.id
}

// Returns where the press is, or none if it's ignored.
pub fn press(event: PointerEvent, tremor: F64) -> Vector? {
  // While she walks, the web moves too much to take hold of.
  if walk.phase == :walking or event.button != 0 or is_second_finger(event) { return none }
  from = follow(event)
  @pressed = Press { id: event.id, from, tremor }
  from
}

pub fn move(event: PointerEvent) {
  if is_second_finger(event) { return }
  at = follow(event)
  if edit @pressed is some(held) and held.from.distance_to(at) > @radius * held.tremor {
    held.has_moved = true
  }
}

// Returns the press and where it ended, or none if it's ignored.
pub fn release(event: PointerEvent) -> (Press, Vector)? {
  if @pressed is none or is_second_finger(event) { return none }
  move(event)
  (ended, at) = (try @pressed, try @position)
  cancel()

  // She may have set off since the press.
  if walk.phase == :walking { return none }
  (ended, at)
}

pub fn leave() {
  if @pressed is none { @position = none }
}

pub fn cancel() {
  @pressed = none
  @position = none
}
