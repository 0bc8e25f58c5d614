// The changes that a setter can make to a layout, and what they do to the rig that's on it.
import ./flaw { Flaw }
import ./layout { Bolt, Crag, Layout, Place, Seat, is_within_limits }
import ./rig { Rig, tied_to }

const new_anchor_pounds = 300

// Something that has a place.
pub type Part = seat(Seat) | flag(Size)

pub type Edit =
  | supply(Int)
  | wind(Int)
  | limit(anchor: Size, pounds: Int)
  | move(Part, Place)
  | add_rock(Crag)
  | remove_rock(Size)
  | add_anchor(rock: Size)
  | remove_anchor(rock: Size)
  | add_flag(Place)
  | remove_flag(Size)

// The same peak or rock, as it's called after an edit.
spec fn seat_after(seat: Seat, change: Edit) -> Seat {
  match (seat, change) {
    (:rock(index), :remove_rock(gone)) if gone < index => :rock(index - 1)
    else => seat
  }
}

// Returns the layout and its rig after an edit, or fails with the reason that it's refused.
pub fn apply(take layout: Layout, take plan: Rig, change: Edit) -> (Layout, Rig) {
  claim if succeeds {
    is_within_limits(result.0) and result.1.supply == result.0.supply
  }

  // Unless an anchor goes, every rope keeps its length and its ties, and every anchor its letter.
  spec anchors = old layout.anchors
  spec ropes = old plan.ropes
  claim if succeeds and uprooted(old layout, change) is none {
    result.1.ropes == ropes and every letter, anchor in anchors {
      result.0.anchors.get(letter)?.seat == seat_after(anchor.seat, change)
    }
  }

  // If one does, the rest stay in order with their limits, and none of them gains a rope.
  claim if succeeds and uprooted(old layout, change) is some(gone) {
    result.0.anchors.size == anchors.size - 1 and every letter, anchor in result.0.anchors {
      was = if letter < gone { letter } else { letter + 1 }
      anchor.seat == seat_after(anchors[was].seat, change)
        and anchor.limit == anchors[was].limit
        and tied_to(result.1.ropes, letter) <= tied_to(ropes, was)
    }
  }

  if uprooted(layout, change) is some(anchor) {
    layout.anchors.remove(anchor)
    plan.remove_anchor(u8(anchor))
  }

  match change {
    :supply(feet) => layout.supply = feet
    :wind(mph) => layout.wind_mph = mph
    :limit(anchor, pounds) => layout.anchors[anchor].limit = pounds
    :move(:seat(:start), place) => layout.start = place
    :move(:seat(:finish), place) => layout.finish = place
    :move(:seat(:rock(rock)), place) => layout.rocks[rock].tip = place
    :move(:flag(flag), place) => layout.flags[flag] = place
    :add_rock(crag) => layout.rocks.push(crag)
    :remove_rock(rock) => {
      layout.rocks.remove(rock)
      layout.anchors = layout.anchors.map(it => Bolt { ..it, seat: without(it.seat, rock) })
    }
    :add_anchor(rock) => layout.anchors.push(Bolt { seat: :rock(rock), limit: new_anchor_pounds })
    :remove_anchor(_) => {}
    :add_flag(place) => layout.flags.push(place)
    :remove_flag(flag) => layout.flags.remove(flag)
  }

  layout.check()
  if not plan.resupply(layout.supply) { fail Flaw.below_cut }
  (layout, plan)
}

spec fn takes(change: Edit, seat: Seat) -> Bool {
  seat is :rock(rock) and (change == :remove_rock(rock) or change == :remove_anchor(rock))
}

// The anchor that an edit takes away, if any.
fn uprooted(layout: Layout, change: Edit) -> Size? {
  claim if result is some(gone) {
    layout.anchors.get(gone) is some(anchor) and takes(change, anchor.seat)
  }

  claim if result is none {
    every anchor in layout.anchors { not takes(change, anchor.seat) }
  }

  match change {
    :remove_rock(rock) | :remove_anchor(rock) => layout.anchor_on(rock)
    else => none
  }
}

// What a seat is called once another rock has gone.
fn without(seat: Seat, gone: Size) -> Seat {
  if seat is :rock(index) and index > gone { :rock(index - 1) } else { seat }
}
