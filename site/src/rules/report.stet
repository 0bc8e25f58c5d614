// Puts the end of an attempt into words.
import ./attempt { Attempt }
import ./flaw { Flaw }
import ./level { Level }
import ./passing { goes_past, went_over, went_under }
import ./rig { Point, Refusal, Rig }
import ./route { Spot }
import ./verdict

pub data Report { title: Text, detail: Text }

pub fn anchor_name(index: Size) -> Text { Point.anchor(u8(index)).label() }
pub fn pounds(load: Int) -> Text { "{load.with_commas()} lb" }

pub fn place(spot: Spot) -> Text {
  way = spot.leg.way
  match spot.point() {
    some(point) => "at {point_name(point)}"
    none => "{spot.along} ft along the rope from {point_name(way.from)} to {point_name(way.to)}"
  }
}

pub fn point_name(point: Point) -> Text {
  if point is :knot(_) { "knot {point.label()}" } else { "anchor {point.label()}" }
}

pub fn write(level: Level, rig: Rig, attempt: Attempt, snag: Flaw? = none) -> Report {
  step = attempt.last_step()
  match attempt.verdict.outcome {
    :crossed => Report { title: "She's across!", detail: praise(level, rig.used(), snag) }
    :overloaded(anchor) => Report {
      title: "Anchor {anchor_name(anchor)} was overloaded",
      detail: "It took {pounds(step.web.loads[anchor])}, and holds "
        + "{pounds(level.anchors[anchor].limit)}. She stood {place(step.spot)}."
        + at_worst(attempt, anchor),
    }
    :hit_rock => mishap("She ran into the rock", step.spot)
    :sank => mishap("She sank into the valley", step.spot)
    :missed_flags => missed_flags(level, attempt)
  }
}

fn at_worst(attempt: Attempt, anchor: Size) -> Text {
  worst = verdict.worst_on(attempt.steps, anchor)
  if worst.step == attempt.verdict.last { return "" }
  " At worst it would take {pounds(worst.load)}, {place(attempt.steps[worst.step].spot)}."
}

fn mishap(title: Str, spot: Spot) -> Report {
  Report { title, detail: "She stood {place(spot)}. Every anchor held." }
}

fn praise(level: Level, used: Int, snag: Flaw?) -> Text {
  held = "Every anchor held, on {used} ft of rope."
  if snag is some(found) { return "{held} That earns no star. {found.reason()}" }
  par = level.par else return held
  if used <= par { "{held} That earns the star." } else { "{held} {par} ft earns the star." }
}

fn missed_flags(level: Level, attempt: Attempt) -> Report {
  var misses = List<Text>()
  for index in 0..level.flags.size {
    if not verdict.is_touched(attempt.steps, index) { misses.push(miss(level, attempt, index)) }
  }

  Report {
    title: "She missed {misses.size.with_noun("flag", "flags")}",
    detail: "Every anchor held and she reached B, but she passed {misses.join(" and ")}.",
  }
}

fn miss(level: Level, attempt: Attempt, index: Size) -> Text {
  require index < level.flags.size

  // It never names a side of the flag that she didn't pass on.
  spec path = attempt.shoulder_path()
  spec flag = level.flags[index]
  claim if goes_past(path, flag) {
    (result == "above flag {index + 1}" and went_over(path, flag))
      or (result == "below flag {index + 1}" and went_under(path, flag))
  }

  side = if attempt.passes_above(level.flags[index]) { "above" } else { "below" }
  "{side} flag {index + 1}"
}

pub fn refusal(reason: Refusal) -> Text {
  match reason {
    :short_of_rope(feet) => "You're {feet} ft short of rope. Shorten or remove another."
    :too_short => "A rope has to be at least 1 ft long."
    :already_joined => "A rope already joins those two places."
    :too_many_knots => "A web can have no more than {rig.max_knots} knots."
  }
}
