import ./fixtures { ending, line }
import ./levels

fn level_named(name: Str) -> Level {
  levels.all.first_where(level => level.name == name) else panic("no such level")
}

// The hint's rig, with one of its ropes at another length.
fn let_out(level: Level, label: Str, feet: Int) -> Rig {
  var plan = level.rig_of(level.sample_rig)
  plan.resize(plan.ropes.find_where(rope => rope.label() == label) else panic("no such rope"), feet)
  plan
}

const she_passed = "Every anchor held and she reached B, but she passed"

test "a line that dips under a flag and climbs steeply beside it passes below" {
  expect ending(level_named("Gale"), line(99))
    == "She missed 3 flags | {she_passed} below flag 1 and below flag 2 and below flag 3."
}

test "so does a knotted web" {
  (hold_down, night_web) = (level_named("Hold-Down"), level_named("Night Web"))
  expect ending(hold_down, let_out(hold_down, "1–B", 56))
    == "She missed 3 flags | {she_passed} below flag 1 and below flag 2 and below flag 3."
  expect ending(night_web, let_out(night_web, "D–1", 32))
    == "She missed 2 flags | {she_passed} below flag 1 and below flag 2."
}

test "a tight line passes above a flag, and a slack one below" {
  first_light = level_named("First Light")
  expect ending(first_light, line(79)) == "She missed 1 flag | {she_passed} above flag 1."
  expect ending(first_light, line(100)) == "She missed 1 flag | {she_passed} below flag 1."
}
