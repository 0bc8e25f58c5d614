// Checks a settled web against README.md's figures, without the solver's help.
import ./attempt { Attempt }
import ./level { Level }
import ./rig { Point, Rig }
import ./vector { Vector, xy }
import ./web { Span, Stance, Web }

// Checks every web that the page can show of a rig: each step, between steps, and after a fall.
pub fn expect_balance_throughout(level: Level, plan: Rig) {
  expect_balance(level, plan, web.hang(level, plan), none)
  attempt = Attempt.of(level, plan) else return
  expect attempt.steps.first()?.web.walker == level.anchors[0].position
  expect attempt.steps.last()?.web.walker == level.anchors[1].position
  for step in attempt.steps {
    expect_balance(level, plan, step.web, step.spot.stance(plan))
  }

  for i in 1..=attempt.verdict.last {
    stance = attempt.steps[i].spot.stance(plan, short_by: [0.06, 0.5, 0.94][i % 3])
    in_stride = web.hang(level, plan, stance: stance, near: attempt.steps[i - 1].web)
    expect_balance(level, plan, in_stride, stance)
  }

  if attempt.verdict.outcome is :overloaded(torn) {
    stance = attempt.last_step().spot.stance(plan)
    wreck = web.hang(level, plan, stance: stance, near: attempt.last_step().web, torn: torn)
    expect_balance(level, plan, wreck, stance, torn: torn)
  }
}

// `stance` is where she stands, and `torn` is an anchor that hangs like a knot.
fn expect_balance(level: Level, plan: Rig, web: Web, stance: Stance?, torn: Size? = none) {
  wind = xy(0.025 * F64(level.wind_mph * level.wind_mph.abs()), 0.0)
  var forces = rope_forces(plan, web, stance)
  if stance is some(trodden) {
    place = point_underfoot(plan, trodden)
    if place is some(point) { expect web.points.get(point) == web.walker }
    is_on_rock = place is some(:anchor(index)) and torn != Size(index)
    if not is_on_rock {
      forces.get_or_insert(place, Vector {}) += xy(0.0, 150.0) + wind
    }
  }

  var free = plan.knots()
  for index, anchor in level.anchors {
    point = Point.anchor(u8(index))
    if torn == index {
      free.push(point)
    } else {
      expect web.points.get(point) == anchor.position
      expect F64(web.loads[index]).is_near((forces.get(point) else Vector {}).length(), 0.501)
    }
  }

  for knot in free {
    expect ((forces.get(knot) else Vector {}) + xy(0.0, 2.0) + wind * 0.03).length() < 0.01
  }

  expect (forces.get(none) else Vector {}).length() < 0.01
}

fn point_underfoot(plan: Rig, stance: Stance) -> Point? {
  rope = plan.ropes[stance.rope]
  if stance.feet == 0.0 {
    rope.from
  } else if stance.feet == F64(rope.feet) {
    rope.to
  } else {
    none
  }
}

// The ropes' pull on each point. The key none is for her feet, if they're partway along a rope.
fn rope_forces(plan: Rig, web: Web, stance: Stance?) -> Map<Point?, Vector> {
  var pieces = List<(Int, Point?, Point?, F64)>()
  for index, rope in plan.ropes {
    if stance is some(trodden)
        and trodden.rope == index
        and point_underfoot(plan, trodden) is none {
      pieces.push((index, rope.from, none, trodden.feet))
      pieces.push((index, none, rope.to, F64(rope.feet) - trodden.feet))
    } else {
      pieces.push((index, rope.from, rope.to, F64(rope.feet)))
    }
  }

  expect web.spans.size == pieces.size
  var forces = Map<Point?, Vector>()
  for i, (rope, from, to, length) in pieces {
    span = web.spans[i]
    expect (span.rope, span.length) == (rope, length)
    expect span.from == position(web, from) and span.to == position(web, to)
    expect span.pull.is_near(pull_from_stretch(span), 1e-6)
    force = (span.to - span.from).direction() * span.pull
    forces.get_or_insert(from, Vector {}) += force
    forces.get_or_insert(to, Vector {}) -= force
  }

  forces
}

fn position(web: Web, place: Point?) -> Vector? {
  if place is some(point) { web.points.get(point) } else { web.walker }
}

fn pull_from_stretch(span: Span) -> F64 {
  percent = 100.0 * (span.from.distance_to(span.to) / span.length - 1.0)
  400.0 * max(percent, 0.0)
}
