import random
import ./fixtures { high, line }

fn labels(plan: Rig) -> List<Text>? { shortest(plan).map(legs => legs.map(leg => leg.way.label())) }

test "she doesn't climb over another anchor" {
  var plan = Rig(100)
  expect labels(plan) is none
  plan.tie(:at(start), :at(high), 30)
  plan.tie(:at(high), :at(finish), 30)
  expect labels(plan) is none
}

test "she takes the fewest feet, and not the fewest ropes" {
  var plan = line(80)
  plan.tie(:at(high), :along(0, 30), 20)
  plan.tie(:at(start), :at(finish), 81)
  expect labels(plan) == ["A–1", "1–B"]
  plan.resize(3, 79)
  expect labels(plan) == ["A–B"]
}

test "a rope that was drawn from the far side is walked from its other end" {
  var plan = Rig(100)
  plan.tie(:at(finish), :at(start), 70)
  places = spots(shortest(plan) else [])
  expect places.size == 71 and places[10].stance(plan).feet == 60.0
  expect places[10].stance(plan, short_by: 0.25).feet == 60.25
  expect places[0].point() == start and places[1].point() is none and places[70].point() == finish
}

test "a knot is one spot on her route, though two ropes meet there" {
  var plan = line(80)
  plan.tie(:at(high), :along(0, 30), 20)
  places = spots(shortest(plan) else [])
  expect places.size == 81 and places[30].point() == Point.knot(1)
  expect (places[31].leg.rope, places[31].along) == (1, 1)
}

// Tries every way across.
fn fewest_feet(ropes: [Rope], path: List<Point>) -> Int? {
  here = path[path.size - 1]
  if here == finish { return 0 }
  onward = ropes.filter(rope => rope.touches(here) and not path.has(rope.other_end(here)))
  onward
    .filter_map(rope => fewest_feet(ropes, path + [rope.other_end(here)]).map(n => n + rope.feet))
    .min()
}

test "the search agrees with trying every way" (ropes: [(u8, u8, u8); 9]) {
  points = [start, finish, high, :knot(1), :knot(2), :knot(3)]
  var plan = Rig(1000)
  for (from, to, feet) in ropes {
    rope = Rope { from: points[from % 6], to: points[to % 6], feet: feet % 20 + 1 }
    plan.add(rope) catch :already_joined { continue }
  }

  expect shortest(plan).map(legs => length(legs)) == fewest_feet(plan.ropes, [high, start])
}

// Ties two separate ways from A to B, with ropes of these lengths, and says which of them she
// takes.
fn way_taken(first: [rig.Feet], second: [rig.Feet]) -> Text {
  var plan = Rig(1000), knots = 0
  for lengths in [first, second] {
    var from = start
    for i, feet in lengths {
      knots += 1
      to: Point = if i == lengths.size - 1 { finish } else { :knot(knots) }
      plan.add(Rope { from, to, feet })
      from = to
    }
  }

  legs = shortest(plan) else panic("there's a route")
  if legs[0].rope == 0 { "first" } else { "second" }
}

test way_taken {
  [80], [30, 50]             => "second"
  [30, 50], [80]             => "first"
  [50, 30], [30, 50]         => "first"
  [30, 50], [50, 30]         => "second"
  [20, 30, 30], [30, 20, 30] => "first"
  [30, 20, 30], [20, 30, 30] => "second"
  [40, 40], [40, 40]         => "first"
  [30, 20, 30], [30, 20, 30] => "second"
}

// README.md's rule, for two ways to the same point.
fn is_preferred(way: [Leg], other: [Leg]) -> Bool {
  (feet, other_feet) = (way.sum(leg => leg.way.feet), other.sum(leg => leg.way.feet))
  if feet != other_feet { return feet < other_feet }
  for back in 1..=way.size {
    (mine, theirs) = (way[way.size - back], other[other.size - back])
    is_odd = back % 2 == 1
    if mine.way.feet != theirs.way.feet { return (mine.way.feet < theirs.way.feet) == is_odd }
    if mine.way.from == theirs.way.from { return (mine.rope > theirs.rope) == is_odd }
  }

  panic("two ways from A fork somewhere")
}

// Chooses the way to each point afresh, from the ways to its neighbors, until none could change.
fn plain_route(ropes: [Rope]) -> List<Leg>? {
  var best = Map<Point, List<Leg>>()
  for _ in 0..=ropes.size {
    var next = Map<Point, List<Leg>>()
    next[start] = []
    for index, rope in ropes {
      for way in [rope, Rope { ..rope, from: rope.to, to: rope.from }] {
        if way.to == high { continue }
        lead = best.get(way.from) else continue
        legs = lead + [Leg { rope: index, way }]
        if next.get(way.to) is some(rival) and is_preferred(rival, legs) { continue }
        next[way.to] = legs
      }
    }

    best = next
  }

  best.get(finish)
}

// The ropes have few lengths and join points that are near in the list, so ways often tie.
test "of equally short ways, she takes the one that README.md says" (seed: u32) {
  points = [start, :knot(1), :knot(2), :knot(3), high, :knot(4), :knot(5), :knot(6), finish]
  var plan = Rig(1000), dice = random.new(seed)
  for _ in 0..30 {
    near = dice.below(points.size - 1)
    var ends = [points[near], points[min(near + 1 + dice.below(4), points.size - 1)]]
    dice.shuffle(edit ends)
    rope = Rope { from: ends[0], to: ends[1], feet: 1 + dice.below(2) }
    plan.add(rope) catch :already_joined { continue }
    expect shortest(plan) == plain_route(plan.ropes)
  }
}
