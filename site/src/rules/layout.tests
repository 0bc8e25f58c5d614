import ./fixtures { ending, horns, horns_ropes, rope }
import ./levels
import ./rig

fn flaw(layout: Layout) -> Flaw? {
  layout.check() catch found { return found }
  none
}

test "a new layout is First Light's" {
  real = levels.all[0]
  expect first_light.level() == Level {
    supply: real.supply,
    wind_mph: real.wind_mph,
    anchors: real.anchors,
    flags: real.flags,
    rocks: real.rocks,
  }
}

// Checks that a number may be at either end of its range, and no further.
fn expect_range(low: Int, high: Int, reason: Flaw, set: fn(edit Layout, Int)) {
  for number in [Int.min_value(), low - 1, low, high, high + 1, Int.max_value()] {
    var layout = horns
    set(edit layout, number)
    expect flaw(layout) == if low <= number <= high { none } else { some(reason) }
  }
}

test "every number in a layout is accepted at the ends of its range, and refused beyond them" {
  expect_range(50, 400, :supply, (it, feet) => it.supply = feet)
  expect_range(-50, 50, :wind, (it, mph) => it.wind_mph = mph)
  for index in 0..4 {
    expect_range(50, 1000, :limit, (it, lb) => it.anchors[index].limit = lb)
  }

  expect_range(15, 40, :start, (it, x) => it.start.x = x)
  expect_range(20, 60, :start, (it, y) => it.start.y = y)
  expect_range(80, 105, :finish, (it, x) => it.finish.x = x)
  expect_range(20, 60, :finish, (it, y) => it.finish.y = y)
  expect_range(5, 115, :near_edge, (it, x) => it.rocks[2].tip.x = x)
  expect_range(5, 70, :near_edge, (it, y) => it.rocks[0].tip.y = y)
  expect_range(23, 97, :stray_flag, (it, x) => it.flags[1].x = x)
  expect_range(5, 70, :near_edge, (it, y) => it.flags[1].y = y)
}

test "there are up to six rocks, and one to six flags" {
  count = each(0..=7)
  (rocks, flags) = (List.filled(count, horns.rocks[0]), List.filled(count, at(60, 43)))
  expect flaw(Layout { ..first_light, rocks })
    == if count < 7 { none } else { some(Flaw.rock_count) }
  expect flaw(Layout { ..first_light, flags })
    == if 0 < count < 7 { none } else { some(Flaw.flag_count) }
}

// A is at (22, 31), and C at (45, 10). The third rock has an anchor, and the first has none.
fn flaw_with_tip(rock: Size, tip: Place) -> Flaw? {
  var layout = horns
  layout.rocks[rock].tip = tip
  flaw(layout)
}

test flaw_with_tip {
  2, at(48, 14) => none
  2, at(50, 10) => none
  2, at(49, 12) => Flaw.close_anchors
  2, at(22, 27) => Flaw.close_anchors
  0, at(45, 10) => none
}

test "every anchor needs a seat of its own, with A and B first" {
  seats = each<List<Seat>>(
    [],
    [:start],
    [:finish, :start],
    [:start, :rock(0)],
    [:start, :finish, :rock(3)],
    [:start, :finish, :start],
    [:start, :finish, :rock(1), :rock(1)],
  )
  expect flaw(Layout { ..horns, anchors: seats.map(seat => Bolt { seat, limit: 300 }) }) is not none
}

test "flags are numbered from left to right, then downward" {
  layout = Layout { ..first_light, flags: [at(60, 43), at(70, 9), at(60, 20), at(30, 50)] }
  expect layout.level().flags == [xy(30.0, 50.0), xy(60.0, 20.0), xy(60.0, 43.0), xy(70.0, 9.0)]
}

test "A and B take their peaks along" {
  (start, finish) = each((at(15, 20), at(105, 60)), (at(40, 60), at(80, 20)))
  rocks = Layout { ..first_light, start, finish }.level().rocks
  for (peak, tip, outward) in [(0, start, -3.0), (1, finish, 3.0)] {
    expect rocks[peak].contains(tip.vector() + xy(outward, 1.0))
    expect not rocks[peak].contains(tip.vector() + xy(outward, -1.0))
    expect not rocks[peak].contains(tip.vector() + xy(-outward, 1.0))
  }
}

test "a spire is The Needle's, and a horn hangs from overhead" {
  rocks = [Shape.spire, :horn].map(shape => Crag { shape, tip: at(58, 44) }.rock())
  expect rocks[0] == levels.all[2].rocks[3]
  expect rocks[1].contains(xy(58.0, each(0.0, 20.0, 43.9)))
    and not rocks[1].contains(xy(58.0, 44.1))
}

test "she runs into a spire on a plain line, and gets over it on a web from two horns" {
  level = horns.level()
  expect ending(level, level.rig_of([rope(rig.start, rig.finish, 83)]))
    == "She ran into the rock | "
      + "She stood 40 ft along the rope from anchor A to anchor B. Every anchor held."
  expect ending(level, level.rig_of(horns_ropes))
    == "She's across! | Every anchor held, on 142 ft of rope."
}
