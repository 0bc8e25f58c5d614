import ./attempt { shoulders }
import ./fixtures { ending, gap, line, recut_one, step_at }
import ./levels
import ./vector { Vector, xy }

fn level_named(name: Str) -> Level {
  levels.all.first_where(level => level.name == name) else panic("no such level")
}

const she_passed = "Every anchor held and she reached B, but she passed"

test "a line that dips under a flag and climbs steeply beside it passes below" {
  expect ending(level_named("Gale"), line(99))
    == "She missed 3 flags | {she_passed} below flag 1 and below flag 2 and below flag 3."
}

test "a knotted web that dips under flags and climbs steeply beside them passes below" {
  (hold_down, night_web) = (level_named("Hold-Down"), level_named("Night Web"))
  expect ending(hold_down, recut_one(hold_down, "1–B", 56))
    == "She missed 3 flags | {she_passed} below flag 1 and below flag 2 and below flag 3."
  expect ending(night_web, recut_one(night_web, "D–1", 32))
    == "She missed 2 flags | {she_passed} below flag 1 and below flag 2."
}

test "a tight line passes above a flag, and a slack one below" {
  first_light = level_named("First Light")
  expect ending(first_light, line(79)) == "She missed 1 flag | {she_passed} above flag 1."
  expect ending(first_light, line(100)) == "She missed 1 flag | {she_passed} below flag 1."
}

// What's reported of a flag at (0, 0), if her shoulders follow this path and don't touch it.
fn side_named(path: [Vector]) -> Text {
  level = Level { ..gap(), flags: [xy(0.0, 0.0)] }
  steps = path.map(point => step_at(point + xy(0.0, 4.5)))
  attempt = Attempt { steps, verdict: verdict.judge(level.limits(), 1, steps) }
  write(level, line(100), attempt).detail.replace("{she_passed} ", "").replace(" flag 1.", "")
}

// A stride, 4 ft wide, that comes to the flag's cord after `lead` feet. It's then over or under
// the flag by `distance`, which has few values so that passes are often equally near.
data Pass { is_over: Bool, distance: Distance, lead: Lead, slope: Slope }
type Distance = Int where 3 <= it <= 6
type Lead = Int where 1 <= it <= 3
type Slope = Int where -6 <= it <= 6
type Passes = List<Pass> where 1 <= it.size <= 5

test "however she zigzags, the nearest pass decides, or the earlier of two" (passes: Passes) {
  var path = List<Vector>(), heading = each(1.0, -1.0), deciding = passes[0]
  for pass in passes {
    y = if pass.is_over { -pass.distance } else { pass.distance }
    for x in [-pass.lead, 4 - pass.lead] {
      path.push(xy(F64(x) * heading, F64(y + x * pass.slope)))
    }

    heading = -heading
    if pass.distance < deciding.distance { deciding = pass }
  }

  expect side_named(path) == if deciding.is_over { "above" } else { "below" }
}

test "a step that lands straight over the flag is a pass, even if she turns back there" {
  expect side_named([xy(-1.0, 3.0), xy(0.0, -4.0), xy(1.0, 3.0)]) == "above"
  side = each(-1.0, 1.0)
  expect side_named([xy(side, -4.0), xy(0.0, -4.0), xy(side * 4.0, 9.0), xy(-side, 9.0)]) == "above"
}

test "a climb straight over the flag counts where it comes nearest" {
  (from, to) = each((-9.0, -3.0), (-3.0, -9.0), (-3.0, -3.0))
  expect side_named([xy(0.0, from), xy(0.0, to), xy(9.0, 5.0), xy(-9.0, 5.0)]) == "above"
}

test "a path that doesn't run over the flag's middle is below it" {
  expect side_named([xy(-3.0, -3.0), xy(4.0, 4.0)]) == "below"
  expect side_named([xy(0.0, -3.0), xy(0.0, 4.0)]) == "below"
  expect side_named([xy(-9.0, -5.0), xy(-1.0, -5.0)]) == "below"
}

// The prover found this stride, which is so narrow that its depth rounds to zero.
test "rounding doesn't put a stride that's all above the flag below it" {
  expect side_named([xy(0.0, -0.39), xy(5e-324, -8.31)]) == "above"
}

// The ends of each stride that takes her shoulders from one side of a flag to the other.
fn points_astride(attempt: Attempt, flag: Vector) -> List<Vector> {
  path = attempt.steps.map(step => shoulders(step.web.walker))
  var points = List<Vector>()
  for i in 1..path.size {
    if (path[i - 1].x < flag.x) != (path[i].x < flag.x) { points.extend(path[i - 1..=i]) }
  }

  points
}

test "however far a rope is let out, no report names a side that she never passed on" {
  level = levels.all[each(0..levels.all.size)]
  var plans = List<Rig>()
  for feet in 76..=level.supply { plans.push(line(feet)) }
  spare = level.rig_of(level.sample_rig).left
  for rope in level.sample_rig {
    for extra in 1..=spare {
      plans.push(recut_one(level, rope.label(), rope.feet + extra))
    }
  }

  for plan in plans {
    attempt = Attempt.of(level, plan) else panic("there's a route")
    detail = write(level, plan, attempt).detail
    for index, flag in level.flags {
      points = points_astride(attempt, flag)
      expect points.any(it => it.y < flag.y) or not detail.contains("above flag {index + 1}")
      expect points.any(it => it.y > flag.y) or not detail.contains("below flag {index + 1}")
    }
  }
}

fn stood_on_line(feet: Int) -> Text {
  "She stood {feet} ft along the rope from anchor A to anchor B. Every anchor held."
}

test "a line that drops out of the picture sinks her, whatever lies further on" {
  (name, feet, along) =
    each(("Sky Bridge", 110, 29), ("Sky Bridge", 142, 29), ("The Needle", 130, 37))
  expect ending(level_named(name), line(feet))
    == "She sank into the valley | {stood_on_line(along)}"
}

test "the spire stops her, unless she sinks before she comes to it" {
  sky_bridge = level_named("Sky Bridge")
  expect ending(sky_bridge, line(90)) == "She ran into the rock | {stood_on_line(40)}"
  expect ending(sky_bridge, line(95)) == "She sank into the valley | {stood_on_line(35)}"
}

test "an overload ends with the worst, which may be on a later rope" {
  sky_bridge = level_named("Sky Bridge")
  expect ending(sky_bridge, recut_one(sky_bridge, "C–1", 32))
    == "Anchor C was overloaded | It took 265 lb, and holds 260 lb. "
      + "She stood 7 ft along the rope from anchor A to knot 1. "
      + "At worst it would take 288 lb, 16 ft along the rope from knot 1 to knot 2."
}

test "the anchor that's named is the furthest over, though another takes more" {
  hold_down = level_named("Hold-Down")
  plan = recut_one(hold_down, "C–1", 8)
  attempt = Attempt.of(hold_down, plan) else panic("there's a route")
  expect List.filled_by(3, anchor => verdict.worst_on(attempt.steps, anchor).load)
    == [785, 722, 722]
  expect ending(hold_down, plan)
    == "Anchor C was overloaded | It took 696 lb, and holds 240 lb. She stood at anchor A. "
      + "At worst it would take 722 lb, 14 ft along the rope from anchor A to knot 1."
}

// The report on a route of 2 ft to knot 1 and 2 ft to B, with these loads at each foot of it.
fn ending_with(limits: [Int], loads: [[Int; 3]]) -> Text {
  (first, second) = (fixtures.rope(rig.start, :knot(1), 2), fixtures.rope(:knot(1), rig.finish, 2))
  spots = route.spots([route.Leg { rope: 0, way: first }, route.Leg { rope: 1, way: second }])
  var steps = List.filled(spots.size, step_at(xy(30.0, 9.0)))
  for foot, spot in spots {
    steps[foot].spot = spot
    steps[foot].web.loads = loads[foot].map(it => it)
  }

  attempt = Attempt { steps, verdict: verdict.judge(limits, 0, steps) }
  written = write(gap(limits: limits), line(4), attempt)
  "{written.title} | {written.detail}"
}

test "a worst at a knot or an anchor is said to be there, and one that's no greater is left out" {
  (at_knot, at_b, last_words) = each(
    (1200, 1200, " At worst it would take 1,200 lb, at knot 1."),
    (1200, 1201, " At worst it would take 1,201 lb, at anchor B."),
    (101, 101, ""),
  )
  loads = [101, 0, at_knot, 0, at_b].map(load => [load, 0, 0])
  expect ending_with([100, 100, 100], loads)
    == "Anchor A was overloaded | It took 101 lb, and holds 100 lb. She stood at anchor A."
      + last_words
}

// Before she steps on, C is 454 lb over and A is 444.
test "of anchors that go over together, the one whose worst is furthest over is named" {
  hold_down = level_named("Hold-Down")
  expect ending(hold_down, recut_one(hold_down, "A–1", 46)).starts_with(
    "Anchor A was overloaded | It took 774 lb, and holds 330 lb. She stood at anchor A. "
      + "At worst it would take 890 lb, "
  )
}

// D would go on to take 292 lb, and also holds 260, but C goes first.
test "an anchor that still holds isn't named, though its worst is further over" {
  sky_bridge = level_named("Sky Bridge")
  expect ending(sky_bridge, recut_one(sky_bridge, "D–2", 32)).starts_with(
    "Anchor C was overloaded | It took 261 lb, and holds 260 lb. "
      + "She stood 10 ft along the rope from knot 1 to knot 2. At worst it would take 270 lb, "
  )
}

// There are few values, so that loads are often equal, and anchors often equally far over.
type Pounds = Int where 0 <= it <= 4
type Trio = (Pounds, Pounds, Pounds)

test "a report matches a plain model" (holds: Trio, taken: (Trio, Trio, Trio, Trio, Trio)) {
  limits = [Int(holds.0), holds.1, holds.2]
  loads = [taken.0, taken.1, taken.2, taken.3, taken.4].map(it => [Int(it.0), it.1, it.2])
  places = [
    "at anchor A",
    "1 ft along the rope from anchor A to knot 1",
    "at knot 1",
    "1 ft along the rope from knot 1 to anchor B",
    "at anchor B",
  ]

  // The first foot at which an anchor is over counts most, then its worst, and then its letter.
  var overloads = List<(Int, Int, Int)>()
  for anchor, limit in limits {
    foot = loads.find_where(it => it[anchor] > limit) else continue
    overloads.push((foot, limit - (loads.map(it => it[anchor]).max() else 0), anchor))
  }

  (foot, margin, anchor) = overloads.min() else {
    expect ending_with(limits, loads).starts_with("She's across!")
    return
  }

  most = limits[anchor] - margin
  spot = loads.find_where(it => it[anchor] == most) else panic("it takes its worst somewhere")
  expect ending_with(limits, loads)
    == "Anchor {["A", "B", "C"][anchor]} was overloaded | "
      + "It took {loads[foot][anchor]} lb, and holds {limits[anchor]} lb. She stood {places[foot]}."
      + if spot == foot { "" } else { " At worst it would take {most} lb, {places[spot]}." }
}

test refusal {
  :too_short      => "A rope has to be at least 1 ft long."
  :too_many_knots => "A web can have no more than 12 knots."
}
