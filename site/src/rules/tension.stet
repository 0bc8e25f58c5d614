// What one rope does to the things that it's tied to. Every force in a web comes from here.
import ./vector { Vector }

// A rope stretches by a hundredth of its length for each 400 lb.
pub const stiffness = 40_000.0

// The pull, in pounds, in a rope of this length whose ends are `span` feet apart.
pub fn tension(length: F64, span: F64) -> F64 {
  require 0.01 <= length <= 1e6

  // A rope can pull but never push, and a slack rope carries nothing.
  claim result >= 0.0
  claim if span <= length { result == 0.0 }
  claim if length + 0.001 <= span <= 1e6 { result > 0.0 }

  if span > length { stiffness * (span - length) / length } else { 0.0 }
}

spec fn is_same_way(force: F64, reach: F64) -> Bool {
  (force >= 0.0 and reach > 0.0) or (force <= 0.0 and reach < 0.0) or force == 0.0
}

// The force on one end of a rope, where `reach` leads from that end to the other.
pub fn force_on_end(length: F64, reach: Vector) -> Vector {
  require 0.01 <= length <= 1e6

  // An end is never driven away from the other end, and a slack rope doesn't move it at all.
  claim if reach.x.abs() <= 1e6 and reach.y.abs() <= 1e6 {
    is_same_way(result.x, reach.x) and is_same_way(result.y, reach.y)
  }

  claim if reach.length() <= length { result.x == 0.0 and result.y == 0.0 }

  span = reach.length()
  if span > length { reach * (tension(length, span) / span) } else { Vector {} }
}

expect tension(100.0, 101.0) == 400.0
expect force_on_end(4.0, Vector { x: 3.0, y: -4.0 }) == Vector { x: 6000.0, y: -8000.0 }
