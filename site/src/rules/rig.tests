import ./fixtures { cut_list, high }

// A line of 80 ft, with a rope of 25 ft tied 30 ft along it.
fn lifted_line(supply: Size = 120) -> Rig {
  var rig = Rig(supply)
  rig.tie(:at(start), :at(finish), 80)
  rig.tie(:at(high), :along(0, 30), 25)
  rig
}

test "a knot divides a rope without using any" {
  rig = lifted_line()
  expect cut_list(rig) == ["A–1 30", "1–B 50", "C–1 25"]
  expect rig.left == 15 and rig.used() == 105
}

test "a rope can join two others, whichever it starts from" {
  var forward = lifted_line(), backward = lifted_line()
  forward.tie(:along(0, 10), :along(2, 5), 9)
  backward.tie(:along(2, 5), :along(0, 10), 9)
  expect cut_list(forward) == ["A–2 10", "2–1 20", "1–B 50", "C–3 5", "3–1 20", "2–3 9"]
  expect cut_list(backward) == ["A–3 10", "3–1 20", "1–B 50", "C–2 5", "2–1 20", "2–3 9"]
}

test "a refused rope leaves no knot behind" {
  var rig = lifted_line()
  expect rig.tie(:at(high), :along(1, 9), 16) fails Refusal.short_of_rope(1)
  expect rig.tie(:at(start), :along(0, 9), 5) fails Refusal.already_joined
  expect rig.tie(:along(1, 3), :along(1, 9), 5) fails Refusal.already_joined
  expect rig.tie(:at(high), :at(high), 5) fails Refusal.already_joined
  expect rig.tie(:at(high), :along(0, 30), 5) fails Refusal.too_short
  expect rig == lifted_line()
}

test "a rope can take the last foot of the supply, and no more" {
  var rig = lifted_line()
  rig.resize(2, 40)
  expect rig.left == 0
  expect rig.resize(2, 41) fails Refusal.short_of_rope(1)
  expect rig.resize(2, 0) fails Refusal.too_short
}

test "a knot slides until one side is a foot long" {
  var rig = lifted_line()
  rig.slide(:knot(1), -29)
  expect cut_list(rig) == ["A–1 1", "1–B 79", "C–1 25"]
  expect rig.slide(:knot(1), -1) fails Refusal.too_short
  rig.slide(:knot(1), 78)
  expect cut_list(rig) == ["A–1 79", "1–B 1", "C–1 25"]
  expect rig.slide(:knot(1), 1) fails Refusal.too_short
}

test "removing a rope unties the knot that it made" {
  var rig = lifted_line()
  rig.remove(2)
  expect cut_list(rig) == ["A–B 80"] and rig.left == 40
}

test "a thirteenth knot is refused" {
  var rig = lifted_line(supply: 500)
  for index in 1..12 { rig.tie(:at(high), :along(index, 2), 5) }
  expect rig.knots().size == 12
  expect rig.tie(:at(high), :along(0, 2), 5) fails Refusal.too_many_knots
}

test "a rope that's left hanging from nothing goes back in the supply" {
  var rig = lifted_line()
  rig.tie(:at(high), :along(1, 20), 10)
  expect cut_list(rig) == ["A–1 30", "1–2 20", "2–B 30", "C–1 25", "C–2 10"]
  for _ in 0..2 { rig.remove(rig.ropes.size - 1) }
  expect cut_list(rig) == ["A–B 80"]

  rig = lifted_line()
  rig.tie(:along(1, 20), :along(2, 5), 10)
  while rig.ropes.find_where(rope => rope.from is :anchor(_)) is some(index) { rig.remove(index) }
  expect rig.ropes.size > 1
  rig.remove(rig.ropes.find_where(rope => rope.to == finish) else panic("B has a rope"))
  expect rig == Rig(120)
}

// The ropes that some chain joins to an anchor, found by spreading out from the anchors.
fn still_hanging(ropes: [Rope]) -> List<Rope> {
  var held = Set.of([start, finish, high])
  for _ in ropes {
    for rope in ropes {
      if held.has(rope.from) { held.add(rope.to) }
      if held.has(rope.to) { held.add(rope.from) }
    }
  }

  ropes.filter(rope => held.has(rope.from))
}

// A knot comes out if it has only its own rope's two sides, unless that would double a rope.
fn untied(ropes: [Rope], knot: Point) -> List<Rope> {
  [first, second] = ropes.filter(rope => rope.touches(knot)) else return ropes
  index = ropes.find(first) else panic("it came from there")
  is_one_rope = ropes[index + 1] == second and first.to == knot and second.from == knot
  is_doubled = ropes.any(rope => rope.touches(first.from) and rope.touches(second.to))
  if knot is :anchor(_) or not is_one_rope or is_doubled { return ropes }
  whole = Rope { from: first.from, to: second.to, feet: first.feet + second.feet }
  ropes[..index] + [whole] + ropes[index + 2..]
}

test "taking a web down, in any order, agrees with a plain model" (
  ties: [(u8, u8); 6],
  order: [u8; 21],
) {
  var rig = lifted_line(supply: 500)
  for (from, to) in ties {
    holds = ([start, finish, high] + rig.knots()).map(point => Hold.at(point))
      + List.filled_by(rig.ropes.size, i => Hold.along(i, rig.ropes[i].feet / 3))
    rig.tie(holds[Int(from) % holds.size], holds[Int(to) % holds.size], 20) catch _ { continue }
  }

  for choice in order {
    if rig.ropes.is_empty() { break }
    index = Int(choice) % rig.ropes.size
    var others = copy rig.ropes
    removed = others.remove(index)
    rig.remove(index)
    expect rig.ropes == untied(untied(still_hanging(others), removed.from), removed.to)
  }

  expect rig == Rig(500)
}

test "a knot stays if untying it would put two ropes between the same points" {
  var rig = lifted_line(supply: 200)
  rig.tie(:at(start), :at(finish), 70)
  rig.remove(2)
  expect cut_list(rig) == ["A–1 30", "1–B 50", "A–B 70"]
}

test "two ropes that meet at an anchor aren't joined into one" {
  var rig = Rig(200)
  for (from, to) in [(start, high), (high, finish), (high, Point.knot(1))] {
    rig.add(Rope { from, to, feet: 40 })
  }

  rig.remove(2)
  expect cut_list(rig) == ["A–C 40", "C–B 40"]
}
