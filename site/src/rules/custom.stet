// A crossing that a player has set, with the rig that's on it and the win that sets its star.
import json { Json }
import unicode
import ./blurb
import ./edits { Edit }
import ./flaw { Flaw }
import ./layout { Layout, first_light, is_within_limits }
import ./level { Level }
import ./rig { Rig }
import ./star { check_earns_star, gets_across, is_unknotted, reaches, snag_in }

// A friend got the crossing from a link. A setter's best is the star.
pub type Role = setter | friend(best: Int?)
pub Role is Json

pub type Custom {
  pub readonly name: Text,
  pub readonly layout: Layout,
  pub readonly plan: Rig,
  pub readonly star: Rig?,
  pub readonly role: Role,
}
  claim 1 <= @name.char_count() <= 30 and is_within_limits(@layout)
  // There's more to a name than the spaces around it.
  claim not unicode.trim(@name).is_empty()
  // The cut lengths and the rope that's left total the supply that the setter chose.
  claim @plan.ropes.sum(rope => rope.feet) + @plan.left == @layout.supply
  // The star's rig is cut from that supply, and gets her across the layout as it stands.
  claim if @star is some(star) { star.supply == @layout.supply and gets_across(@layout, star) }
  // A friend starts with nothing tied, so the supply has to reach from A to B unstretched.
  claim if @star is not none { reaches(@layout.supply, @layout.start, @layout.finish) }
  // With only A and B, all that they can tie is a rope from one to the other.
  claim if @star is some(star) { @layout.anchors.size > 2 or is_unknotted(star) }

fn check_name(name: Str) {
  if not (1 <= name.char_count() <= 30) or unicode.trim(name).is_empty() { fail Flaw.name }
}

// Fails with a limit that the name or the layout breaks, if there is one.
pub fn check_limits(name: Str, layout: Layout) {
  check_name(name)
  layout.check()
}

// Every crossing begins like this, with nothing tied and no star.
pub fn Custom.new(name: Str, layout: Layout = first_light, role: Role = :setter) -> Custom {
  check_limits(name, layout)
  Custom { name, layout, plan: Rig(layout.supply), star: none, role }
}

pub fn Custom.best(self) -> Int? {
  if @role is :friend(best) { best } else { @star?.used() }
}

pub fn Custom.level(self) -> Level {
  // What's played is the level that the star was won on, with words and the star added.
  claim identical(
    Level { ..result, name: "", brief: "", hint: "", par: none, sample_rig: [] },
    @layout.level(),
  )
  claim result.par == @star?.used() and result.sample_rig == (@star?.ropes else [])

  Level {
    ..@layout.level(),
    name: @name,
    brief: blurb.brief(@role, @star is not none),
    hint: if @star is some(star) { blurb.hint(star) } else { "" },
    par: @star?.used(),
    sample_rig: @star?.ropes else [],
  }
}

pub fn Custom.rerig(edit self, plan: Rig) {
  require plan.supply == @layout.supply

  @plan = plan
}

pub fn Custom.rename(edit self, name: Str) {
  spec is_blank = unicode.trim(name).is_empty()
  claim succeeds == (old @role == :setter and 1 <= name.char_count() <= 30 and not is_blank)
  claim if fails { identical(self, old self) } else { self == Custom { ..old self, name } }

  if @role != :setter { fail Flaw.locked }
  check_name(name)
  @name = name
}

pub fn Custom.apply(edit self, change: Edit) {
  claim if fails { identical(self, old self) } else { old @role == :setter }
  claim @name == old @name and @role == old @role
  claim if @layout == old @layout { identical(self, old self) } else { @star is none }
  claim if change is not :remove_rock(_) | :remove_anchor(_) { @plan.ropes == old @plan.ropes }

  if @role != :setter { fail Flaw.locked }
  (edited, plan) = edits.apply(@layout, @plan, change)
  if edited != @layout { self = Custom { ..self, layout: edited, plan, star: none } }
}

// A star is checked here whether it comes from a win, a save or a link.
pub fn Custom.award_star(edit self, winner: Rig) {
  require winner.supply == @layout.supply

  check_earns_star(@layout, winner)
  @star = winner
}

// She has been sent along the rig. That counts only if it gets her across, on less rope than
// before. A setter's win doesn't count if it has a snag.
pub fn Custom.record_win(edit self) {
  spec was = old self
  spec is_least = if was.star is some(star) { was.plan.used() < star.used() }
  spec is_win = gets_across(was.layout, was.plan) and snag_in(was.layout, was.plan) is none
  spec sets_star = was.role == :setter and is_least and is_win
  claim @star == if sets_star { some(@plan) } else { old @star }
  claim @name == old @name and @layout == old @layout and @plan == old @plan

  if @best() is some(best) and best <= @plan.used() { return }
  match @role {
    :setter => @award_star(@plan) catch _ { return }
    :friend(_) => if gets_across(@layout, @plan) { @role = :friend(@plan.used()) }
  }
}

// What would keep a win on this rig from setting the star. A friend's win never sets it anyway.
pub fn Custom.why_no_star(self) -> Flaw? {
  if @role == :setter { snag_in(@layout, @plan) } else { none }
}

// Why a crossing with no star has no link. A friend is told of a snag too, since one may be what
// cost their copy its star.
pub fn Custom.why_no_link(self) -> Flaw {
  if snag_in(@layout, @plan) is some(snag) { return snag }
  if @role == :setter { :not_won_yet } else { :lost_star }
}

// A win isn't a step that Undo takes back. So a step that leaves the layout alone keeps the wins of
// the crossing that it replaces, and one that changes the layout brings back that layout's own.
pub fn Custom.keep_wins_of(edit self, replaced: Custom) {
  if @layout == replaced.layout {
    self = Custom { ..self, star: replaced.star, role: replaced.role }
  }
}
