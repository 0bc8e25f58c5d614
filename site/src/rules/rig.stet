// A rig is the player's plan: which ropes have been cut from the supply, and what they're tied to.
// It knows nothing of where things hang.
import json { Json }
import ./tying { are_joined, has_knots_for, is_end_for, is_real, is_unused, knotted, tied }

// The time that a web takes to settle grows with the cube of its knots.
pub const max_knots = 12

pub type Feet = Int where it >= 1

// An anchor is known by its place in the level's list, and a knot by a number from 1.
pub type Point = anchor(u8) | knot(Int)
pub Point is Json

pub const start = Point.anchor(0)
pub const finish = Point.anchor(1)

pub fn Point.label(self) -> Text {
  match self {
    :anchor(index) => "{Char(u8('A') + index)}"
    :knot(number) => "{number}"
  }
}

fn Point.exists(self, anchor_count: Size) -> Bool {
  match self {
    :anchor(index) => index < anchor_count
    :knot(number) => 1 <= number <= max_knots
  }
}

pub data Rope { from: Point, to: Point, feet: Feet }
pub Rope is Json

pub fn Rope.label(self) -> Text { "{@from.label()}–{@to.label()}" }
pub fn Rope.touches(self, point: Point) -> Bool { @from == point or @to == point }

pub fn Rope.other_end(self, point: Point) -> Point {
  if @from == point { @to } else { @from }
}

// A new rope's end can be tied to a point, or so many feet along a rope that's already there.
pub type Hold = at(Point) | along(rope: Size, feet: Int)

pub type Refusal = short_of_rope(by: Int) | too_short | already_joined | too_many_knots

pub type Rig { pub readonly supply: Size, pub readonly ropes: List<Rope>, pub readonly left: Size }
  // The cut lengths and the rope that's left always total the supply.
  claim @ropes.sum(rope => rope.feet) + @left == @supply
  // No rope joins a point to itself, and no two ropes join the same two points.
  claim every rope in @ropes { rope.from != rope.to }
  claim every i, rope in @ropes {
    every j, other in @ropes {
      i == j or not (other.touches(rope.from) and other.touches(rope.to))
    }
  }

pub fn Rig.new(supply: Size) -> Rig {
  claim result.supply == supply and result.ropes.is_empty()

  Rig { supply, ropes: [], left: supply }
}

// Builds a rig from a list of ropes, or returns none if they couldn't be tied here.
pub fn Rig.restore(supply: Size, anchor_count: Size, ropes: [Rope]) -> Rig? {
  var rig = Rig(supply)
  for rope in ropes {
    if not rope.from.exists(anchor_count) or not rope.to.exists(anchor_count) { return none }
    rig.add(rope) catch _ { return none }
  }

  rig.gather_fallen()
  rig
}

pub fn Rig.used(self) -> Int {
  claim result == @ropes.sum(rope => rope.feet)

  @supply - @left
}

pub fn Rig.knots(self) -> List<Point> {
  var knots = List<Point>()
  for rope in @ropes {
    for end in [rope.from, rope.to] {
      if end is :knot(_) and not knots.has(end) { knots.push(end) }
    }
  }

  knots
}

// Only one rope may run between two points, so its ends are enough to name it.
fn Rig.can_join(self, from: Point, to: Point) -> Bool {
  from != to and not @ropes.any(rope => rope.touches(from) and rope.touches(to))
}

// Cuts a rope from the supply.
pub fn Rig.add(edit self, rope: Rope) {
  claim @supply == old @supply
  claim succeeds == (old @can_join(rope.from, rope.to) and rope.feet <= old @left)
  claim if fails { identical(self, old self) } else { @ropes == old @ropes + [rope] }

  if not @can_join(rope.from, rope.to) { fail Refusal.already_joined }
  if rope.feet > @left { fail Refusal.short_of_rope(rope.feet - @left) }
  @ropes.push(rope)
  @left -= rope.feet
}

// Cuts a rope and ties it between two holds. It becomes the last of the ropes.
pub fn Rig.tie(edit self, from: Hold, to: Hold, feet: Feet) {
  claim @supply == old @supply
  claim if fails { identical(self, old self) } else { @left == old @left - feet }

  // A tie between real holds is refused for just three reasons, and the one that's given is true.
  spec before = old @ropes
  spec are_real = is_real(before, from) and is_real(before, to)
  spec is_joined = are_joined(before, from, to)
  spec has_knots = has_knots_for(before, from, to)
  claim if are_real {
    succeeds == (not is_joined and has_knots and feet <= old @left)
  }

  claim if are_real and fails reason {
    match reason {
      :already_joined => is_joined
      :too_many_knots => not has_knots
      :short_of_rope(lack) => lack > 0 and lack == feet - old @left
      :too_short => false
    }
  }

  // The new rope runs between the holds, and the others change only by being knotted there.
  claim if succeeds {
    @ropes.last() is some(added)
      and added.feet == feet
      and is_end_for(before, from, added.from)
      and is_end_for(before, to, added.to)
      and @ropes == tied(before, from, to, added)
  }

  // A knot in one rope moves each later rope down the list.
  far_hold: Hold = match (from, to) {
    (:along(first, _), :along(second, _)) if first == second => fail Refusal.already_joined
    (:along(first, _), :along(second, along)) if first < second => :along(second + 1, along)
    else => to
  }

  var draft = copy self
  near_end = draft.point_for(from)
  far_end = draft.point_for(far_hold)
  draft.add(Rope { from: near_end, to: far_end, feet })
  self = draft
}

// A knot divides its rope in two, so that the length on each side of it can be adjusted.
fn Rig.point_for(edit self, hold: Hold) -> Point {
  claim @supply == old @supply and @left == old @left
  claim succeeds
    == (hold is :at(_)
      or (is_real(old @ropes, hold)
        and any number in 1..=12 { is_unused(old @ropes, :knot(number)) }))
  claim if succeeds {
    is_end_for(old @ropes, hold, result) and @ropes == knotted(old @ropes, hold, result)
  }

  match hold {
    :at(point) => point
    :along(index, feet) => {
      rope = copy @ropes[index]
      if not (0 < feet < rope.feet) { fail Refusal.too_short }
      knot = @unused_knot() else fail Refusal.too_many_knots
      @ropes[index] = Rope { from: rope.from, to: knot, feet }
      @ropes.insert(index + 1, Rope { from: knot, to: rope.to, feet: rope.feet - feet })
      knot
    }
  }
}

fn Rig.unused_knot(self) -> Point? {
  for number in 1..=max_knots {
    if not @ropes.any(rope => rope.touches(:knot(number))) { return Point.knot(number) }
  }

  none
}

spec fn are_tied_alike(ropes: [Rope], others: [Rope]) -> Bool {
  ropes.size == others.size
    and every i, rope in ropes { rope.from == others[i].from and rope.to == others[i].to }
}

pub fn Rig.resize(edit self, index: Size, feet: Int) {
  require index < @ropes.size
  claim @supply == old @supply
  claim succeeds == (1 <= feet <= old @ropes[index].feet + old @left)
  claim if fails { identical(self, old self) } else { @ropes[index].feet == feet }

  // Nothing is retied, and every other rope keeps its length.
  claim are_tied_alike(@ropes, old @ropes)
  claim every other, rope in old @ropes { other == index or @ropes[other] == rope }

  if feet < 1 { fail Refusal.too_short }
  extra = feet - @ropes[index].feet
  if extra > @left { fail Refusal.short_of_rope(extra - @left) }
  @ropes[index].feet = feet
  @left -= extra
}

// The two sides of a knotted rope are neighbors in the list.
spec fn runs_through(ropes: [Rope], index: Int, knot: Point) -> Bool {
  0 <= index < ropes.size - 1 and ropes[index].to == knot and ropes[index + 1].from == knot
}

// Finds the first side of the rope that a knot is in.
pub fn Rig.rope_through(self, knot: Point) -> Size? {
  claim if result is some(index) { runs_through(@ropes, index, knot) }
  claim every earlier in 0..(result else @ropes.size) { not runs_through(@ropes, earlier, knot) }

  for index in 1..@ropes.size {
    if @ropes[index - 1].to == knot and @ropes[index].from == knot { return index - 1 }
  }

  none
}

// Moves a knot along its rope, by passing feet from one side of it to the other.
pub fn Rig.slide(edit self, knot: Point, feet: Int) {
  claim @supply == old @supply and @left == old @left
  claim if fails or old @rope_through(knot) is none { identical(self, old self) }
  claim are_tied_alike(@ropes, old @ropes)

  // It moves by just that much if each side keeps a foot, and every other rope keeps its length.
  claim if old @rope_through(knot) is some(first) {
    succeeds == (-(old @ropes[first].feet) < feet < old @ropes[first + 1].feet)
  }

  claim if succeeds and old @rope_through(knot) is some(first) {
    every i, rope in old @ropes {
      @ropes[i].feet - rope.feet
        == if i == first { feet } else if i == first + 1 { -feet } else { 0 }
    }
  }

  index = @rope_through(knot) else return
  (before, after) = (@ropes[index].feet + feet, @ropes[index + 1].feet - feet)
  if before < 1 or after < 1 { fail Refusal.too_short }
  @ropes[index].feet = before
  @ropes[index + 1].feet = after
}

// How many ropes are tied to an anchor.
pub spec fn tied_to(ropes: [Rope], anchor: Int) -> Int {
  ropes.count(rope => is_anchor(rope.from, anchor) or is_anchor(rope.to, anchor))
}

spec fn is_anchor(point: Point, anchor: Int) -> Bool { point is :anchor(index) and index == anchor }

// Puts a rope back in the supply, along with any that it leaves with no anchor to hang from.
pub fn Rig.remove(edit self, index: Size) {
  require index < @ropes.size
  claim @supply == old @supply and @left >= old @left + old @ropes[index].feet
  claim every anchor: Int { tied_to(@ropes, anchor) <= tied_to(old @ropes, anchor) }

  rope = @ropes.remove(index)
  @left += rope.feet
  @gather_fallen()
  @untie_if_idle(rope.from)
  @untie_if_idle(rope.to)
}

// Removes each of an anchor's ropes, from the top down. Later anchors then move up a letter.
pub fn Rig.remove_anchor(edit self, anchor: u8) {
  claim @supply == old @supply

  // No anchor is left with more ropes than it had under its old letter.
  claim every other: Int {
    tied_to(@ropes, other) <= tied_to(old @ropes, if other < anchor { other } else { other + 1 })
  }

  while @ropes.find_where(rope => rope.touches(:anchor(anchor))) is some(index) { @remove(index) }
  @ropes = @ropes.map(rope => {
    Rope { ..rope, from: rope.from.without(anchor), to: rope.to.without(anchor) }
  })
}

// What a point is called once another anchor has gone.
fn Point.without(self, gone: u8) -> Point {
  if self is :anchor(index) and index > gone { :anchor(index - 1) } else { self }
}

// Returns false, and changes nothing, if more than that has been cut.
pub fn Rig.resupply(edit self, supply: Size) -> Bool {
  claim result == (supply >= old @ropes.sum(rope => rope.feet))
  claim if result { @supply == supply and @ropes == old @ropes } else { identical(self, old self) }

  cut = @used()
  if supply < cut { return false }
  self = Rig { ..self, supply, left: supply - cut }
  true
}

fn Rig.gather_fallen(edit self) {
  claim @supply == old @supply and @left >= old @left
  claim every anchor: Int { tied_to(@ropes, anchor) <= tied_to(old @ropes, anchor) }

  var kept = List<Rope>(), fallen = 0
  for at, rope in @ropes {
    invariant kept.sum(it => it.feet) + fallen == @ropes[..at].sum(it => it.feet)

    if is_anchored(@ropes, rope.from) { kept.push(rope) } else { fallen += rope.feet }
  }

  @ropes = kept
  @left += fallen
}

// Whether some chain of ropes leads from this point to an anchor.
fn is_anchored(ropes: [Rope], point: Point) -> Bool {
  leads_to(ropes, point, end => end is :anchor(_))
}

// Whether some chain of ropes leads from A to B, even by way of another anchor.
pub fn Rig.spans_gap(self) -> Bool { leads_to(@ropes, start, end => end == finish) }

fn leads_to(ropes: [Rope], point: Point, is_goal: fn(Point) -> Bool) -> Bool {
  var seen = Set.of([point]), waiting: List<Point> = [point]
  while waiting.pop() is some(next) {
    if is_goal(next) { return true }
    for rope in ropes.filter(rope => rope.touches(next)) {
      end = rope.other_end(next)
      if not seen.has(end) { waiting.push(end) }
      seen.add(end)
    }
  }

  false
}

// A knot that no longer ties anything to its rope comes out, and the two sides are one again.
fn Rig.untie_if_idle(edit self, point: Point) {
  claim @supply == old @supply and @left == old @left
  claim every anchor: Int { tied_to(@ropes, anchor) <= tied_to(old @ropes, anchor) }

  if point is :anchor(_) or @ropes.count(rope => rope.touches(point)) != 2 { return }
  index = @rope_through(point) else return
  if not @can_join(@ropes[index].from, @ropes[index + 1].to) { return }
  second = @ropes.remove(index + 1)
  @ropes[index] = Rope { ..@ropes[index], to: second.to, feet: @ropes[index].feet + second.feet }
}
