import ./fixtures { ending, gap, high, line, step_at }
import ./level { Rock }
import ./vector { xy }

expect Attempt.of(gap(), Rig(100)) is none

// On a line of 100 ft she hangs from A alone for the first 20 ft, and from B for the last 20.
test "the first anchor overloaded is named, though a later one is weaker" {
  expect ending(gap(limits: [149, 20, 0]), line(100))
    == "Anchor A was overloaded | It took 150 lb, and holds 149 lb. "
      + "She stood 1 ft along the rope from anchor A to anchor B."
}

test "an anchor holds exactly its limit" {
  expect ending(Level { ..gap(limits: [150, 150, 0]), par: 100 }, line(100))
    == "She's across! | Every anchor held, on 100 ft of rope. That earns the star."
}

// B holds 94 lb when she's halfway. A foot later she's 31.7 ft across and 40 ft down, so B holds
// 150 * (31.7 / 60) * (49 / 40) = 97 lb.
test "the report says where she stood when the load passed the limit" {
  expect ending(gap(limits: [150, 94, 0]), line(100))
    == "Anchor B was overloaded | It took 97 lb, and holds 94 lb. "
      + "She stood 51 ft along the rope from anchor A to anchor B. "
      + "At worst it would take 150 lb, 68 ft along the rope from anchor A to anchor B."
}

// A foot of stretch in 59 is 40,000 / 59 = 678 lb.
test "a rope that's too tight fails before she steps on, at the anchor that's furthest over" {
  expect ending(gap(limits: [600, 500, 0]), line(59))
    == "Anchor B was overloaded | It took 678 lb, and holds 500 lb. She stood at anchor A. "
      + "At worst it would take 841 lb, 29 ft along the rope from anchor A to anchor B."
}

test "of two anchors that are equally far over, the earlier letter is named" {
  expect ending(gap(limits: [600, 600, 0]), line(59))
    == "Anchor A was overloaded | It took 678 lb, and holds 600 lb. She stood at anchor A. "
      + "At worst it would take 841 lb, 27 ft along the rope from anchor A to anchor B."
}

test "furthest over goes by pounds, and not by the load or by its share of the limit" {
  expect verdict.overloaded_anchor([10, 200, 900], [40, 250, 920]) == 1
}

test "an anchor that's off her route can be overloaded" {
  var plan = line(100)
  plan.tie(:at(high), :along(0, 50), 45)
  expect ending(gap(limits: [9000, 9000, 100]), plan).starts_with("Anchor C was overloaded")
}

// The knot hangs 49.4 ft from A. So A helps to hold her until she's on it, and then C takes all of
// her 150 lb and the knot's 2.
test "the report says when she stood at a knot" {
  var plan = line(100)
  plan.tie(:at(high), :along(0, 50), 59)
  expect ending(gap(limits: [9000, 9000, 151]), plan)
    == "Anchor C was overloaded | It took 152 lb, and holds 151 lb. She stood at knot 1."
}

// She hangs straight down from A, and C's ropes are slack. She comes to knot 2 before knot 1.
test "feet are counted from the last knot, whichever way the line was drawn" {
  var plan = Rig(400)
  is_forward = each(true, false)
  (from, to) = if is_forward { (rig.start, rig.finish) } else { (rig.finish, rig.start) }
  plan.tie(:at(from), :at(to), 100)
  plan.tie(:at(high), if is_forward { :along(0, 10) } else { :along(0, 90) }, 90)
  plan.tie(:at(high), if is_forward { :along(0, 4) } else { :along(1, 6) }, 90)
  (depth, place) = each(
    (2.5, "3 ft along the rope from anchor A to knot 2"),
    (3.5, "at knot 2"),
    (4.5, "1 ft along the rope from knot 2 to knot 1"),
    (9.5, "at knot 1"),
    (11.5, "2 ft along the rope from knot 1 to anchor B"),
  )
  expect ending(low_gap(depth), plan)
    == "She sank into the valley | She stood {place}. Every anchor held."
}

// At the lowest, her feet are 40.15 ft down and her shoulders 35.65.
test "she touches only the flags within an arm's length" {
  flags = [33.0, 33.3, 38.0, 38.3].map(y => xy(30.0, y))
  expect ending(Level { ..gap(), flags }, line(100))
    == "She missed 2 flags | Every anchor held and she reached B, "
      + "but she passed below flag 1 and above flag 4."
}

test "a flag that's exactly an arm's length from her shoulders is touched" {
  step = step_at(xy(30.0, 4.5))
  level = Level { ..gap(), flags: [xy(27.49, 0.0), xy(31.5, -2.0), xy(30.0, 2.51)] }
  expect measure(level, step.spot, step.web).flags == [1]
}

test "rock is harmless within 8 ft of A or B, and not beside any other anchor" {
  solid = Rock { outline: [xy(-99.0, -99.0), xy(99.0, -99.0), xy(99.0, 99.0), xy(-99.0, 99.0)] }
  level = Level { ..gap(), rocks: [solid] }
  x = each(0.0, 60.0)
  expect not hits_rock(level, xy(x, 8.0)) and hits_rock(level, xy(x, 8.01))
  expect hits_rock(level, xy(30.0, -19.0))
}

test "rock at her feet stops her" {
  shelf = Rock { outline: [xy(-5.0, 12.5), xy(5.0, 12.5), xy(0.0, 30.0)] }
  expect ending(Level { ..gap(), rocks: [shelf] }, line(100))
    == "She ran into the rock | She stood 13 ft along the rope from anchor A to anchor B. "
      + "Every anchor held."
}

test "rock at the height of her shoulders stops her" {
  roof = Rock { outline: [xy(25.0, 37.0), xy(35.0, 37.0), xy(30.0, 20.0)] }
  expect ending(Level { ..gap(), rocks: [roof] }, line(100)).starts_with("She ran into the rock")
}

test "exactly on the picture's bottom edge is safe" {
  steps = [74.0, 75.0, 75.001, 76.0].map(y => step_at(xy(30.0, y)))
  expect verdict.judge(gap().limits(), 0, steps) == Verdict { outcome: :sank, last: 2 }
}

// The gap, with A and B this far above the picture's bottom edge.
fn low_gap(feet: F64, limits: [Int] = [9000, 9000, 9000]) -> Level {
  var level = gap(limits: limits)
  for edit anchor in level.anchors { anchor.position.y += 75.0 - feet }
  level
}

test "a ledge doesn't save her from the valley, as it does from rock" {
  expect Attempt.of(low_gap(2.5), line(100))?.verdict == Verdict { outcome: :sank, last: 3 }
}

// She hangs straight down from A for 32 ft, where the other 68 ft just reach B. So B first takes
// a load at 33 ft.
test "at one step, an overload comes before rock, and rock before the valley" {
  shelf = Rock { outline: [xy(-5.0, 75.0), xy(5.0, 75.0), xy(0.0, 90.0)] }
  (strong, weak) = (low_gap(32.5), low_gap(32.5, limits: [9000, 0, 9000]))
  (level, outcome) = each<(Level, verdict.Outcome)>(
    (Level { ..weak, rocks: [shelf] }, :overloaded(1)),
    (weak, :overloaded(1)),
    (Level { ..strong, rocks: [shelf] }, :hit_rock),
    (strong, :sank),
  )
  expect Attempt.of(level, line(100))?.verdict == Verdict { outcome, last: 33 }
}
