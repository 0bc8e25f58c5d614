import ./fixtures { gap, line }
import ./vector { xy }

fn pointed_at(plan: Rig, x: F64, y: F64, stance: web.Stance? = none) -> Text? {
  among = grips(gap(), web.hang(gap(), plan, stance: stance))
  nearest(among, xy(x, y), 3.0).map(grip => grip.label(plan))
}

expect pointed_at(line(60), 17.2, 2.0) == "17 ft along A–B"
expect pointed_at(line(60), 57.5, 0.0) == "anchor B"
expect pointed_at(line(60), 30.0, 3.5) is none

expect feet_between(xy(0.0, 0.0), xy(3.0, 4.0)) == 5
  and feet_between(xy(0.0, 0.0), xy(3.0, 4.1)) == 6

test "a slack rope is found where it hangs, and not between its ends" {
  expect pointed_at(line(70), 30.0, 0.0) is none
  expect pointed_at(line(70), 30.0, 16.0) == "35 ft along A–B"
}

test "feet are counted from the rope's end, and not from the walker" {
  stance = web.Stance { rope: 0, feet: 50.0 }
  expect pointed_at(line(100), 45.0, 20.0, stance: stance) == "75 ft along A–B"
}

// The claims on tying say which ties are accepted only for holds like these.
test "every anchor, knot and whole foot between a rope's ends is offered, once" {
  var plan = line(70)
  plan.tie(:at(fixtures.high), :along(0, 30), 25)
  stance = each<web.Stance?>(none, web.Stance { rope: 1, feet: 12.0 })
  var holds: List<Hold> = [:at(rig.start), :at(rig.finish), :at(fixtures.high), :at(:knot(1))]
  for rope, length in [30, 40, 25] {
    for feet in 1..length { holds.push(:along(rope, feet)) }
  }

  expect grips(gap(), web.hang(gap(), plan, stance: stance)).map(grip => grip.hold) == holds
}
