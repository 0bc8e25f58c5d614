// The walker takes the shortest way by rope from the first anchor to the second. She passes over
// knots, but never over another anchor.
import ./rig { Point, Rig, Rope, finish, start }
import ./web { Stance }

// One rope of the route. `rope` is its place in the rig, and `way` is that rope as she walks it.
pub data Leg { rope: Size, way: Rope }

fn length(legs: [Leg]) -> Int { legs.sum(leg => leg.way.feet) }

spec fn end_of(legs: [Leg]) -> Point { legs.last()?.way.to else start }

// A leg is the whole of one of the rig's ropes, in either direction, and leads to a knot or to B.
spec fn is_walkable(rig: Rig, leg: Leg) -> Bool {
  backward = Rope { ..leg.way, from: leg.way.to, to: leg.way.from }
  rig.ropes.get(leg.rope) is some(rope)
    and (rope == leg.way or rope == backward)
    and (leg.way.to is :knot(_) or leg.way.to == finish)
}

// The first leg starts at A, and each other one where the last ended.
spec fn is_walk(rig: Rig, legs: [Leg]) -> Bool {
  every i, leg in legs { is_walkable(rig, leg) and leg.way.from == end_of(legs[..i]) }
}

// Returns none if there's no way across. This is Dijkstra's search. Of equally short ways, it takes
// the one that it found last, which comes to the rule in README.md.
pub fn shortest(rig: Rig) -> List<Leg>? {
  claim if result is some(way) { is_walk(rig, way) and end_of(way) == finish }

  var open: List<List<Leg>> = [[]], reached = Set<Point>()
  while open.pop() is some(legs) {
    invariant every way in open { is_walk(rig, way) }

    here = legs.last()?.way.to else start
    if here == finish { return legs }
    if reached.has(here) { continue }
    reached.add(here)
    for index, rope in rig.ropes {
      next = rope.other_end(here)
      if rope.touches(here) and (next is :knot(_) or next == finish) {
        open.push(legs + [Leg { rope: index, way: Rope { from: here, to: next, feet: rope.feet } }])
      }
    }

    open.sort_by(other => -length(other))
  }

  none
}

// A place on the route, `along` feet into one leg.
pub data Spot { leg: Leg, along: Int }

// Every whole foot of the route, with both of its ends.
pub fn spots(legs: [Leg]) -> List<Spot> {
  claim if not legs.is_empty() { result.size == legs.sum(leg => leg.way.feet) + 1 }

  var found = List<Spot>()
  for leg in legs {
    for along in (if found.is_empty() { 0 } else { 1 })..=leg.way.feet {
      found.push(Spot { leg, along })
    }
  }

  found
}

pub fn Spot.stance(self, rig: Rig, short_by: F64 = 0.0) -> Stance {
  feet = F64(@along) - short_by
  is_forward = rig.ropes[@leg.rope].from == @leg.way.from
  Stance { rope: @leg.rope, feet: if is_forward { feet } else { F64(@leg.way.feet) - feet } }
}

// The anchor or knot that she's standing on, if any.
pub fn Spot.point(self) -> Point? {
  if @along == 0 { @leg.way.from } else if @along == @leg.way.feet { @leg.way.to } else { none }
}
