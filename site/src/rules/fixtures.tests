// The levels, rigs and crossings that tests share. Most are small enough to work out by hand.
import ./attempt { Attempt }
import ./custom { Custom }
import ./layout { Bolt, Crag, Layout, at }
import ./level { Anchor, Level }
import ./link { Shared }
import ./report
import ./rig { Feet, Point, Rig, Rope, finish, start }
import ./route { Leg, Spot }
import ./vector { Vector, xy }
import ./verdict { Step }
import ./web { Web }

pub const high = Point.anchor(2)

// A and B are level and 60 ft apart, and C is 20 ft above the middle of the gap.
pub fn gap(limits: [Int] = [9000, 9000, 9000]) -> Level {
  places = [xy(0.0, 0.0), xy(60.0, 0.0), xy(30.0, -20.0)]
  anchors = List.filled_by(3, i => Anchor { position: places[i], limit: limits[i] })
  Level { supply: 400, anchors }
}

pub fn line(feet: Feet) -> Rig {
  var plan = Rig(400)
  plan.tie(:at(start), :at(finish), feet)
  plan
}

// The title and the detail of the report on an attempt.
pub fn ending(level: Level, plan: Rig) -> Text {
  written = report.write(level, plan, Attempt.of(level, plan) else panic("there's a route"))
  "{written.title} | {written.detail}"
}

// A step over the gap with her feet at exactly this place, where she loads and touches nothing.
pub fn step_at(feet: Vector) -> Step {
  Step {
    spot: Spot { leg: Leg { rope: 0, way: line(100).ropes[0] }, along: 1 },
    web: Web { points: Map(), spans: [], loads: [0, 0, 0], walker: feet },
    hits_rock: false,
    flags: [],
  }
}

pub fn rope(from: Point, to: Point, feet: Feet) -> Rope { Rope { from, to, feet } }

pub fn cut_list(plan: Rig) -> List<Text> { plan.ropes.map(it => "{it.label()} {it.feet}") }

// The hint's rig, with its ropes at these lengths.
pub fn recut(level: Level, lengths: [Feet]) -> Rig {
  ropes = level.sample_rig
  plan = level.rig_of(List.filled_by(ropes.size, i => Rope { ..ropes[i], feet: lengths[i] }))
  expect plan.ropes.map(it => it.feet) == lengths
  plan
}

// The hint's rig, with just one of its ropes at another length.
pub fn recut_one(level: Level, label: Str, feet: Feet) -> Rig {
  expect level.sample_rig.any(it => it.label() == label)
  recut(level, level.sample_rig.map(it => if it.label() == label { feet } else { it.feet }))
}

// Where a knot hangs while she's off the web.
pub fn hanging(level: Level, plan: Rig, knot: Int) -> Vector {
  web.hang(level, plan).points.get(:knot(knot)) else panic("there's such a knot")
}

// A line of 75 ft stretches across this gap of 76, and gets her over.
pub const tight = Layout {
  ..layout.first_light,
  supply: 75,
  anchors: layout.first_light.anchors.map(it => Bolt { ..it, limit: 1000 }),
  flags: [at(60, 30)],
}

// No single rope reaches both of these flags.
pub const dip = Layout { ..layout.first_light, supply: 200, flags: [at(54, 42), at(60, 38)] }

// Two flags with a spire between them, under two horns that carry C and D.
pub const horns = Layout {
  ..layout.first_light,
  supply: 160,
  rocks: [
    Crag { shape: :spire, tip: at(60, 44) },
    Crag { shape: :horn, tip: at(45, 10) },
    Crag { shape: :horn, tip: at(75, 10) },
  ],
  anchors: layout.first_light.anchors
    + [Bolt { seat: :rock(1), limit: 300 }, Bolt { seat: :rock(2), limit: 250 }],
  flags: [at(41, 39), at(79, 39)],
}

// These get her across there.
pub const horns_ropes: List<Rope> = [
  rope(start, :knot(1), 46),
  rope(:knot(1), finish, 46),
  rope(high, :knot(1), 24),
  rope(:anchor(3), :knot(1), 26),
]

// Ties these ropes, and sends her along them.
pub fn send(edit custom: Custom, ropes: [Rope]) {
  custom.rerig(custom.level().rig_of(ropes))
  custom.record_win()
}

// A new crossing, once she has been sent along lines of these lengths.
pub fn crossed_on(lengths: [Feet]) -> Custom {
  var custom = Custom("Mine")
  for feet in lengths { send(edit custom, [rope(start, finish, feet)]) }
  custom
}

// A new crossing that has been won on 81 ft.
pub fn won_on_81() -> Shared {
  Shared.of(crossed_on([83, 81, 83])) else panic("it has a star")
}

// Only the setter could have tied this, before they cut the supply.
pub fn won_on_75() -> Shared {
  Shared { name: "Mine", layout: tight, star: 75, ropes: [rope(start, finish, 75)] }
}

// Nor this, before they removed a third anchor.
pub fn won_on_a_knot() -> Shared {
  ropes: List<Rope> = [rope(start, :knot(1), 40), rope(finish, :knot(1), 40)]
  Shared { name: "Mine", layout: dip, star: 80, ropes }
}

// Every list is full, and the whole supply is cut, most of it into a tangle that hangs from H.
pub fn largest() -> Shared {
  var full = Layout { ..horns, supply: 400, flags: horns.flags + horns.flags + horns.flags }
  for tip in [at(5, 70), at(115, 5), at(88, 5)] { full.rocks.push(Crag { shape: :horn, tip }) }

  for rock in [0, 3, 4, 5] { full.anchors.push(Bolt { seat: :rock(rock), limit: 1000 }) }
  var plan = full.level().rig_of(horns_ropes)
  for knot in 2..=12 {
    plan.add(rope(:anchor(7), :knot(knot), 3))
    for earlier in 2..knot { plan.add(rope(:knot(earlier), :knot(knot), 4)) }
  }

  plan.resize(4, 3 + plan.left)
  Shared { name: "🏔".repeat(30), layout: full, star: 400, ropes: plan.ropes }
}
