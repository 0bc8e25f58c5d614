import ./fixtures { gap, high, line }
import ./vector { xy }

const middle = Stance { rope: 0, feet: 50.0 }

test "her weight lowers her, and loads both anchors" {
  // Each half is the long side of a 3-4-5 triangle, and holds 75 / (4/5) = 94 lb.
  web = hang(gap(), line(100), stance: middle)
  expect web.walker.distance_to(xy(30.0, 40.15)) < 0.02
  expect web.loads == [94, 94, 0]
}

test "wind moves load to the upwind anchor" {
  // 20 mph is 10 lb, which adds 5 / (3/5) = 8 lb on one side and takes it from the other.
  expect hang(Level { ..gap(), wind_mph: 20 }, line(100), stance: middle).loads == [102, 85, 0]
}

test "near the start she hangs from one side, and the other is slack" {
  web = hang(gap(), line(100), stance: Stance { rope: 0, feet: 10.0 })
  expect web.loads == [150, 0, 0] and web.spans[1].pull == 0.0
  expect web.pull_on(0).round() == 150.0
}

test "near the finish, the rope's figure is the pull on her far side" {
  web = hang(gap(), line(100), stance: Stance { rope: 0, feet: 90.0 })
  expect web.spans[0].pull == 0.0 and web.pull_on(0).round() == 150.0
}

test "on the rock she loads nothing" {
  stance = Stance { rope: 0, feet: each(0.0, 100.0) }
  expect hang(gap(), line(100), stance: stance).loads == [0, 0, 0]
}

test "adding a slack rope changes no load" {
  var plan = line(100)
  plan.tie(:at(high), :along(0, 50), 45)
  stance = Stance { rope: 0, feet: each(5.0, 30.0, 50.0) }
  before = hang(gap(), plan, stance: stance)
  plan.tie(:at(high), :at(rig.start), 50)
  expect hang(gap(), plan, stance: stance).loads == before.loads
}

test "on a knot that hangs from above, that rope has all the weight" {
  var plan = line(100)
  plan.tie(:at(high), :along(0, 50), 45)
  expect hang(gap(), plan, stance: middle).loads == [0, 0, 152]
}

test "when an anchor tears out, the line hangs from the other" {
  web = hang(gap(), line(100), stance: middle, torn: 0)
  expect web.walker.distance_to(xy(60.0, 50.19)) < 0.02 and web.loads[1] == 152
}

// A knot weighs 2 lb, and a wind of 40 mph pushes it with 1.2 lb.
test "the wind moves an empty web too" {
  var plan = line(200)
  plan.tie(:at(high), :along(0, 100), 10)
  knot = hang(Level { ..gap(), wind_mph: 40 }, plan).spans[2].to
  expect knot.distance_to(xy(30.0, -20.0) + xy(1.2, 2.0).direction() * 10.0) < 0.05
}
