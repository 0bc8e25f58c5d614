// What earns the star of a crossing that a player has set.
import ./attempt { Attempt }
import ./flaw { Flaw }
import ./layout { Layout, Place, is_within_limits }
import ./rig { Rig }

// Fails with the first reason that this rig doesn't earn the star, if there is one.
pub fn check_earns_star(layout: Layout, plan: Rig) {
  proved require is_within_limits(layout)
  claim succeeds == (gets_across(layout, plan) and snag_in(layout, plan) is none)

  if not gets_across(layout, plan) { fail Flaw.unwon }
  if snag_in(layout, plan) is some(snag) { fail snag }
}

pub fn gets_across(layout: Layout, plan: Rig) -> Bool {
  Attempt.of(layout.level(), plan)?.verdict.outcome == :crossed
}

// A snag is a reason that a friend, who starts with nothing tied, couldn't tie this rig by hand.
pub fn snag_in(layout: Layout, plan: Rig) -> Flaw? {
  proved require is_within_limits(layout)
  spec has_supply = reaches(layout.supply, layout.start, layout.finish)
  spec has_anchors = layout.anchors.size > 2 or is_unknotted(plan)
  claim (result is none) == (has_supply and has_anchors)
  claim (result == Flaw.no_third_anchor) == (has_supply and not has_anchors)
  claim (result is some(:short_supply(_))) == not has_supply
  claim if result is some(:short_supply(needed)) {
    reaches(needed, layout.start, layout.finish)
      and not reaches(needed - 1, layout.start, layout.finish)
  }

  needed = layout.gap_feet()
  if layout.supply < needed { return Flaw.short_supply(needed) }
  if layout.anchors.size == 2 and not plan.knots().is_empty() { return Flaw.no_third_anchor }
  none
}

pub spec fn is_unknotted(plan: Rig) -> Bool {
  every rope in plan.ropes { rope.from is :anchor(_) and rope.to is :anchor(_) }
}

pub spec fn reaches(feet: Int, from: Place, to: Place) -> Bool {
  feet * feet >= (to.x - from.x) * (to.x - from.x) + (to.y - from.y) * (to.y - from.y)
}
