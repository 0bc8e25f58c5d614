// What it means to tie a rope. The claims in rig.stet use these, and none of them is ever run.
import ./rig { Hold, Point, Rope }

// Whether a hold is somewhere on this one of the ropes, which may be at its end.
spec fn is_on(ropes: [Rope], hold: Hold, index: Int) -> Bool {
  0 <= index < ropes.size and match hold {
    :at(point) => ropes[index].from == point or ropes[index].to == point
    :along(rope, _) => rope == index
  }
}

// What a player can point at: an anchor, a knot, or a whole foot between a rope's ends.
pub spec fn is_real(ropes: [Rope], hold: Hold) -> Bool {
  match hold {
    :at(point) => point is :anchor(_) or not is_unused(ropes, point)
    :along(index, feet) => index < ropes.size and 0 < feet < ropes[index].feet
  }
}

pub spec fn is_unused(ropes: [Rope], point: Point) -> Bool {
  every rope in ropes { rope.from != point and rope.to != point }
}

pub spec fn are_joined(ropes: [Rope], from: Hold, to: Hold) -> Bool {
  from == to or any index in 0..ropes.size { is_on(ropes, from, index) and is_on(ropes, to, index) }
}

// Each hold along a rope needs a knot of its own, and there are twelve.
pub spec fn has_knots_for(ropes: [Rope], from: Hold, to: Hold) -> Bool {
  match (from, to) {
    (:at(_), :at(_)) => true
    (:along(_, _), :along(_, _)) => any first in 1..=12 {
      is_unused(ropes, :knot(first))
        and any second in 1..=12 { second != first and is_unused(ropes, :knot(second)) }
    }
    else => any number in 1..=12 { is_unused(ropes, :knot(number)) }
  }
}

// Whether a rope that ends at this point is tied to this hold.
pub spec fn is_end_for(ropes: [Rope], hold: Hold, end: Point) -> Bool {
  match hold {
    :at(point) => end == point
    :along(_, _) => end is :knot(number) and 1 <= number <= 12 and is_unused(ropes, end)
  }
}

// The ropes once there's a knot at this hold, if it's along one of them.
pub spec fn knotted(ropes: [Rope], hold: Hold, knot: Point) -> [Rope] {
  :along(index, feet) = hold else return ropes
  if not is_real(ropes, hold) { return ropes }
  whole = ropes[index]
  sides = [Rope { ..whole, to: knot, feet }, Rope { ..whole, from: knot, feet: whole.feet - feet }]
  ropes[..index] + sides + ropes[index + 1..]
}

// The ropes once another is tied between two holds. Knotting the later rope first leaves the
// earlier one in its place.
pub spec fn tied(ropes: [Rope], from: Hold, to: Hold, added: Rope) -> [Rope] {
  if from is :along(first, _) and to is :along(second, _) and first < second {
    knotted(knotted(ropes, to, added.to), from, added.from) + [added]
  } else {
    knotted(knotted(ropes, from, added.from), to, added.to) + [added]
  }
}
