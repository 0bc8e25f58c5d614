// An anchor or a knot as it's drawn, which for a knot isn't always where it hangs.
import ../rules/rig { Point }
import ../rules/vector { Vector }

pub data Dot { point: Point, middle: Vector, radius: F64 }

// If the pointer is on any of the dots, it means the one whose middle is nearest.
pub fn pointed_at(dots: [Dot], pointer: Vector) -> Point? {
  if not dots.any(dot => dot.middle.distance_to(pointer) <= dot.radius) { return none }
  dots.min_by(dot => dot.middle.distance_to(pointer))?.point
}
