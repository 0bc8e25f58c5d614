// Decides how an attempt ends, from what's measured at each foot of it.
import ./level
import ./route { Spot }
import ./web { Web }

// The web as it settles with the walker at one spot, and the flags that she can reach from there.
pub data Step { spot: Spot, web: Web, hits_rock: Bool, flags: List<Int> }

pub type Outcome = crossed | overloaded(anchor: Size) | hit_rock | sank | missed_flags

// `last` is the step at which the attempt ended.
pub data Verdict { outcome: Outcome, last: Size }

spec fn anchors_hold(limits: [Int], loads: [Int]) -> Bool {
  every anchor in 0..limits.size { loads[anchor] <= limits[anchor] }
}

// The picture's bottom edge is 75 ft from its top.
spec fn is_below_picture(step: Step) -> Bool { step.web.walker.y > 75.0 }

spec fn is_safe(limits: [Int], step: Step) -> Bool {
  anchors_hold(limits, step.web.loads) and not step.hits_rock and not is_below_picture(step)
}

// The anchor is the one that's most pounds over its limit, or the earlier of two that are equally
// far over.
spec fn is_most_over(limits: [Int], loads: [Int], anchor: Size) -> Bool {
  if anchor >= limits.size { return false }
  excess = loads[anchor] - limits[anchor]
  excess > 0
    and (every other in 0..limits.size { loads[other] - limits[other] <= excess })
    and (every earlier in 0..anchor { loads[earlier] - limits[earlier] < excess })
}

// The anchor that's furthest over its limit under these loads, if any is over.
pub fn overloaded_anchor(limits: [Int], loads: [Int]) -> Size? {
  require loads.size == limits.size
  claim (result is none) == anchors_hold(limits, loads)
  claim if result is some(furthest) { is_most_over(limits, loads, furthest) }

  var furthest: Size? = none, excess = 0
  for anchor, limit in limits {
    // No anchor so far is further over its limit than `furthest` is.
    invariant every seen in 0..anchor { loads[seen] - limits[seen] <= excess }
    invariant match furthest {
      some(found) => found < anchor and 0 < excess and excess == loads[found] - limits[found]
      none => excess == 0
    }

    if loads[anchor] - limit > excess {
      furthest = anchor
      excess = loads[anchor] - limit
    }
  }

  furthest
}

// The greatest load that an anchor takes on her whole route, and the first step at which it does.
pub data Worst { load: Int, step: Size }

pub fn worst_on(steps: [Step], anchor: Size) -> Worst {
  require steps.size > 0
  claim result.step < steps.size and steps[result.step].web.loads[anchor] == result.load
  claim every step in steps { step.web.loads[anchor] <= result.load }
  claim every earlier in 0..result.step { steps[earlier].web.loads[anchor] < result.load }

  var worst = Worst { load: steps[0].web.loads[anchor], step: 0 }
  for index, step in steps {
    load = step.web.loads[anchor]
    if load > worst.load { worst = Worst { load, step: index } }
  }

  worst
}

// This decides between anchors that go over at the same step. No other that's over there has a
// worst that's more pounds over its limit, and no earlier one has a worst that's as many.
spec fn wins_tie_break(limits: [Int], steps: [Step], step: Step, anchor: Size) -> Bool {
  excess = worst_on(steps, anchor).load - limits[anchor]
  every other in 0..limits.size {
    if step.web.loads[other] > limits[other] {
      rival = worst_on(steps, other).load - limits[other]
      if other < anchor { rival < excess } else { rival <= excess }
    }
  }
}

// A verdict names the first anchor overloaded, so only those that are over at this step count. If
// there are several, it's the one whose worst is most pounds over, or the earlier of two.
fn anchor_to_name(limits: [Int], steps: [Step], index: Size) -> Size? {
  claim (result is none) == anchors_hold(limits, steps[index].web.loads)
  claim if result is some(named) {
    named < limits.size
      and steps[index].web.loads[named] > limits[named]
      and wins_tie_break(limits, steps, steps[index], named)
  }

  loads = steps[index].web.loads
  anchors: List<Size> = List.filled_by(limits.size, anchor => anchor)
  overloaded = anchors.filter(anchor => loads[anchor] > limits[anchor])
  overloaded.max_by(anchor => worst_on(steps, anchor).load - limits[anchor])
}

pub fn is_touched(steps: [Step], flag: Int) -> Bool {
  claim result == any step in steps { step.flags.has(flag) }

  steps.any(step => step.flags.has(flag))
}

pub fn judge(limits: [Int], flag_count: Size, steps: [Step]) -> Verdict {
  require steps.size > 0 and steps.all(step => step.web.loads.size == limits.size)

  // She never walks on past an overloaded anchor, through rock or from below the picture.
  claim result.last < steps.size
  claim every earlier in 0..result.last { is_safe(limits, steps[earlier]) }

  // An overload where she stopped is always reported, and an anchor that held is never blamed.
  claim match result.outcome {
    :overloaded(anchor) =>
      anchor < limits.size and steps[result.last].web.loads[anchor] > limits[anchor]
    else => anchors_hold(limits, steps[result.last].web.loads)
  }

  claim if result.outcome is :overloaded(anchor) {
    wins_tie_break(limits, steps, steps[result.last], anchor)
  }

  // She gets across exactly when every step is safe and every flag is touched.
  spec is_all_safe = every step in steps { is_safe(limits, step) }
  spec is_all_touched = every flag in 0..flag_count { is_touched(steps, flag) }
  claim (result.outcome == :crossed) == (is_all_safe and is_all_touched)
  claim (result.outcome == :missed_flags) == (is_all_safe and not is_all_touched)
  claim if is_all_safe { result.last == steps.size - 1 }

  // Rock and the valley are blamed only where she met them, and rock comes before the valley.
  claim if result.outcome == :hit_rock { steps[result.last].hits_rock }
  claim if result.outcome == :sank {
    is_below_picture(steps[result.last]) and not steps[result.last].hits_rock
  }

  for index, step in steps {
    if anchor_to_name(limits, steps, index) is some(anchor) {
      return Verdict { outcome: :overloaded(anchor), last: index }
    }

    if step.hits_rock { return Verdict { outcome: :hit_rock, last: index } }
    if step.web.walker.y > level.height { return Verdict { outcome: :sank, last: index } }
  }

  last = steps.size - 1
  for flag in 0..flag_count {
    if not is_touched(steps, flag) { return Verdict { outcome: :missed_flags, last } }
  }

  Verdict { outcome: :crossed, last }
}
