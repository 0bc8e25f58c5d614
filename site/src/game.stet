// The level that's open and the rig that's being built on it.
import widgets/toasts
import ./rules/aim { Grip }
import ./rules/levels
import ./rules/report
import ./rules/rig { Point, Refusal, Rig }
import ./walk

pub type Selection = rope(Size) | knot(Point)

pub var level_index: Size = 0
pub var plan = Rig(levels.all[0].supply)
pub var selection: Selection? = none

pub live level = levels.all[@level_index]

// Makes a change to the rig, or tells the player why it can't be made.
fn change(make_change: fn(edit Rig) fails Refusal) -> ignorable Bool {
  var changed = copy @plan
  make_change(edit changed) catch refusal {
    toasts.show(report.refusal(refusal), kind: :warning, duration: 3s)
    return false
  }

  walk.return_to_rigging()
  @plan = changed
  true
}

pub fn tie(from: Grip, to: Grip) {
  feet = aim.feet_between(from.position, to.position)
  if change(it => it.tie(from.hold, to.hold, feet)) { @selection = :rope(@plan.ropes.size - 1) }
}

pub fn lengthen(rope: Size, feet: Int) { change(it => it.resize(rope, it.ropes[rope].feet + feet)) }

pub fn remove(rope: Size) {
  @selection = none
  change(it => it.remove(rope))
}

pub fn select(grip: Grip?) {
  @selection = match grip?.hold {
    some(:along(rope, _)) => :rope(rope)
    some(:at(point)) if point is :knot(_) and @plan.rope_through(point) is not none => :knot(point)
    else => none
  }
}

// Lengthens the selected rope, or slides the selected knot.
pub fn nudge(feet: Int) {
  match @selection else return {
    :rope(index) => lengthen(index, feet)
    :knot(knot) => change(it => it.slide(knot, feet))
  }
}

pub fn use_sample() {
  sample = @level.rig_of(@level.sample_rig)
  change(it => it = sample)
  @selection = none
  walk.reset()
}

pub fn open(index: Size) {
  if index == @level_index { return }
  @level_index = index
  @plan = Rig(@level.supply)
  @selection = none
  walk.reset()
}
