// Finds what the player is pointing at.
import ./drape
import ./edits { Part }
import ./layout { Layout, Place }
import ./level { Level }
import ./report
import ./rig { Feet, Hold, Point, Rig }
import ./vector { Vector }
import ./web { Web }

// Somewhere that a rope can be tied, and where that is in the picture.
pub data Grip { hold: Hold, position: Vector }

// Every anchor and knot, and then every whole foot of each rope.
pub fn grips(level: Level, shown: Web) -> List<Grip> {
  var found = shown.points.map((point, position) => Grip { hold: :at(point), position })
  for i, span in shown.spans {
    is_past_walker = i > 0 and shown.spans[i - 1].rope == span.rope
    offset = if is_past_walker { shown.spans[i - 1].length.to_int_clamped() } else { 0 }
    curve = drape.curve(span, web.knot_load(level))
    for foot in (if is_past_walker { 0 } else { 1 })..span.length.to_int_clamped() {
      position = drape.point_along(curve, F64(foot) / span.length)
      found.push(Grip { hold: :along(span.rope, offset + foot), position })
    }
  }

  found
}

// An anchor or a knot wins over a rope, since there's always a rope right beside it.
pub fn nearest(among: [Grip], pointer: Vector, radius: F64) -> Grip? {
  close = among.filter(grip => grip.position.distance_to(pointer) <= radius)
  close.min_by(grip => (grip.hold is not :at(_), grip.position.distance_to(pointer)))
}

// An anchor or a knot as it's drawn, which for a knot isn't always where it hangs.
pub data Dot { point: Point, middle: Vector, radius: F64 }

// If the pointer is on any of the dots, it means the one whose middle is nearest.
pub fn point_under(dots: [Dot], pointer: Vector) -> Point? {
  if not dots.any(dot => dot.middle.distance_to(pointer) <= dot.radius) { return none }
  dots.min_by(dot => dot.middle.distance_to(pointer))?.point
}

// A new rope is cut to the fewest whole feet that reach.
pub fn feet_between(from: Vector, to: Vector) -> Feet {
  from.distance_to(to).ceil().to_int_clamped(low: 1)
}

pub fn Grip.label(self, plan: Rig) -> Text {
  match @hold {
    :at(point) => report.point_name(point)
    :along(rope, feet) => "{feet} ft along {plan.ropes[rope].label()}"
  }
}

// Something that a setter can drag, and where it is.
pub data Handle { part: Part, place: Place }

// The flags come first, since they're drawn in front of rock.
pub fn handles(layout: Layout) -> List<Handle> {
  var found = List<Handle>()
  for index, place in layout.flags { found.push(Handle { part: :flag(index), place }) }
  found.push(Handle { part: :seat(:start), place: layout.start })
  found.push(Handle { part: :seat(:finish), place: layout.finish })
  for index, rock in layout.rocks {
    found.push(Handle { part: :seat(:rock(index)), place: rock.tip })
  }

  found
}

pub fn nearest_handle(among: [Handle], pointer: Vector, radius: F64) -> Handle? {
  close = among.filter(handle => handle.place.vector().distance_to(pointer) <= radius)
  close.min_by(handle => handle.place.vector().distance_to(pointer))
}

// A handle moves by whole feet.
pub fn Handle.moved_by(self, shift: Vector) -> Handle {
  to = @place.vector() + shift
  Handle { ..self, place: layout.at(to.x.round().to_int_clamped(), to.y.round().to_int_clamped()) }
}
