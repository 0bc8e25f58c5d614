// The parts of a layout that a setter can drag.
import ./edits { Part }
import ./layout { Layout, Place }
import ./vector { Vector }

pub data Handle { part: Part, place: Place }

// The flags come first, since they're drawn in front of rock.
pub fn all_of(layout: Layout) -> List<Handle> {
  var found = List<Handle>()
  for index, place in layout.flags { found.push(Handle { part: :flag(index), place }) }
  found.push(Handle { part: :seat(:start), place: layout.start })
  found.push(Handle { part: :seat(:finish), place: layout.finish })
  for index, rock in layout.rocks {
    found.push(Handle { part: :seat(:rock(index)), place: rock.tip })
  }

  found
}

pub fn nearest(among: [Handle], pointer: Vector, radius: F64) -> Handle? {
  close = among.filter(handle => handle.place.vector().distance_to(pointer) <= radius)
  close.min_by(handle => handle.place.vector().distance_to(pointer))
}

// A handle moves by whole feet.
pub fn Handle.moved_by(self, shift: Vector) -> Handle {
  to = @place.vector() + shift
  Handle { ..self, place: layout.at(to.x.round().to_int_clamped(), to.y.round().to_int_clamped()) }
}
