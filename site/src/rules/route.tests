import ./fixtures { high, line }

fn labels(plan: Rig) -> List<Text>? { shortest(plan).map(legs => legs.map(leg => leg.way.label())) }

test "she doesn't climb over another anchor" {
  var plan = Rig(100)
  expect labels(plan) is none
  plan.tie(:at(start), :at(high), 30)
  plan.tie(:at(high), :at(finish), 30)
  expect labels(plan) is none
}

test "she takes the fewest feet, and not the fewest ropes" {
  var plan = line(80)
  plan.tie(:at(high), :along(0, 30), 20)
  plan.tie(:at(start), :at(finish), 81)
  expect labels(plan) == ["A–1", "1–B"]
  plan.resize(3, 79)
  expect labels(plan) == ["A–B"]
}

test "a rope that was drawn from the far side is walked from its other end" {
  var plan = Rig(100)
  plan.tie(:at(finish), :at(start), 70)
  places = spots(shortest(plan) else [])
  expect places.size == 71 and places[10].stance(plan).feet == 60.0
  expect places[10].stance(plan, short_by: 0.25).feet == 60.25
  expect places[0].point() == start and places[1].point() is none and places[70].point() == finish
}

test "a knot is one spot" {
  var plan = line(80)
  plan.tie(:at(high), :along(0, 30), 20)
  places = spots(shortest(plan) else [])
  expect places.size == 81 and places[30].point() == Point.knot(1)
  expect (places[31].leg.rope, places[31].along, places[31].walked) == (1, 1, 31)
}

// Tries every way across.
fn fewest_feet(ropes: [Rope], path: List<Point>) -> Int? {
  here = path[path.size - 1]
  if here == finish { return 0 }
  onward = ropes.filter(rope => rope.touches(here) and not path.has(rope.other_end(here)))
  onward
    .filter_map(rope => fewest_feet(ropes, path + [rope.other_end(here)]).map(n => n + rope.feet))
    .min()
}

test "the search agrees with trying every way" (ropes: [(u8, u8, u8); 9]) {
  points = [start, finish, high, :knot(1), :knot(2), :knot(3)]
  var plan = Rig(1000)
  for (from, to, feet) in ropes {
    rope = Rope { from: points[from % 6], to: points[to % 6], feet: feet % 20 + 1 }
    plan.add(rope) catch :already_joined { continue }
  }

  expect shortest(plan).map(legs => length(legs)) == fewest_feet(plan.ropes, [high, start])
}
