// Finds where on the web the player is pointing, to tie a rope there or to pick it.
import ./drape
import ./level { Level }
import ./report
import ./rig { Feet, Hold, Rig }
import ./vector { Vector }
import ./web { Web }

// Somewhere that a rope can be tied, and where that is in the picture.
pub data Grip { hold: Hold, position: Vector }

// Every anchor and knot, and then every whole foot of each rope.
pub fn grips(level: Level, shown: Web) -> List<Grip> {
  var found = shown.points.map((point, position) => Grip { hold: :at(point), position })
  for i, span in shown.spans {
    is_past_walker = i > 0 and shown.spans[i - 1].rope == span.rope
    offset = if is_past_walker { shown.spans[i - 1].length.to_int_clamped() } else { 0 }
    curve = drape.curve(span, web.knot_load(level))
    for foot in (if is_past_walker { 0 } else { 1 })..span.length.to_int_clamped() {
      position = drape.point_along(curve, F64(foot) / span.length)
      found.push(Grip { hold: :along(span.rope, offset + foot), position })
    }
  }

  found
}

// An anchor or a knot wins over a rope, since there's always a rope right beside it.
pub fn nearest(among: [Grip], pointer: Vector, radius: F64) -> Grip? {
  close = among.filter(grip => grip.position.distance_to(pointer) <= radius)
  close.min_by(grip => (grip.hold is not :at(_), grip.position.distance_to(pointer)))
}

// A new rope is cut to the fewest whole feet that reach.
pub fn feet_between(from: Vector, to: Vector) -> Feet {
  from.distance_to(to).ceil().to_int_clamped(low: 1)
}

pub fn Grip.label(self, plan: Rig) -> Text {
  match @hold {
    :at(point) => report.point_name(point)
    :along(rope, feet) => "{feet} ft along {plan.ropes[rope].label()}"
  }
}
