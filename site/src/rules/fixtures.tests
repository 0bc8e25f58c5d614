// Small levels and rigs whose answers can be worked out by hand.
import ./crossing
import ./layout { Bolt, Crag, Layout, at }
import ./level { Anchor, Level }
import ./report
import ./rig { Point, Rig, Rope, finish, start }
import ./route { Leg, Spot }
import ./vector { Vector, xy }
import ./verdict { Step }
import ./web { Web }

pub const high = Point.anchor(2)

// A and B are level and 60 ft apart, and C is 20 ft above the middle of the gap.
pub fn gap(limits: [Int] = [9000, 9000, 9000]) -> Level {
  places = [xy(0.0, 0.0), xy(60.0, 0.0), xy(30.0, -20.0)]
  anchors = List.filled_by(3, i => Anchor { position: places[i], limit: limits[i] })
  Level { supply: 400, anchors }
}

pub fn line(feet: rig.Feet) -> Rig {
  var plan = Rig(400)
  plan.tie(:at(start), :at(finish), feet)
  plan
}

// The title and the detail of the report on a crossing.
pub fn ending(level: Level, plan: Rig) -> Text {
  written = report.write(level, plan, crossing.attempt(level, plan) else panic("there's a route"))
  "{written.title} | {written.detail}"
}

// A step over the gap with her feet at exactly this place, where she loads and touches nothing.
pub fn step_at(feet: Vector) -> Step {
  Step {
    spot: Spot { leg: Leg { rope: 0, way: line(100).ropes[0] }, along: 1, walked: 1 },
    web: Web { points: Map(), spans: [], loads: [0, 0, 0], walker: feet },
    hits_rock: false,
    flags: [],
  }
}

pub fn rope(from: Point, to: Point, feet: rig.Feet) -> Rope { Rope { from, to, feet } }

pub fn cut_list(plan: Rig) -> List<Text> { plan.ropes.map(it => "{it.label()} {it.feet}") }

// A line of 75 ft stretches across this gap of 76, and gets her over.
pub const tight = Layout {
  ..layout.first_light,
  supply: 75,
  anchors: layout.first_light.anchors.map(it => Bolt { ..it, limit: 1000 }),
  flags: [at(60, 30)],
}

// No single rope reaches both of these flags.
pub const dip = Layout { ..layout.first_light, supply: 200, flags: [at(54, 42), at(60, 38)] }

// Two flags with a spire between them, under two horns that carry C and D.
pub const horns = Layout {
  ..layout.first_light,
  supply: 160,
  rocks: [
    Crag { shape: :spire, tip: at(60, 44) },
    Crag { shape: :horn, tip: at(45, 10) },
    Crag { shape: :horn, tip: at(75, 10) },
  ],
  anchors: layout.first_light.anchors
    + [Bolt { seat: :rock(1), limit: 300 }, Bolt { seat: :rock(2), limit: 250 }],
  flags: [at(41, 39), at(79, 39)],
}

// These get her across there.
pub const horns_ropes: List<Rope> = [
  rope(start, :knot(1), 46),
  rope(:knot(1), finish, 46),
  rope(high, :knot(1), 24),
  rope(:anchor(3), :knot(1), 26),
]
