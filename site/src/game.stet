// The level that's open and the rig that's being built on it.
import widgets/toasts
import ./rules/aim { Grip }
import ./rules/levels
import ./rules/report
import ./rules/rig { Refusal, Rig }
import ./walk

pub var level_index: Size = 0
pub var plan = Rig(levels.all[0].supply)

pub live level = levels.all[@level_index]

// Makes a change to the rig, or tells the player why it can't be made.
fn change(make_change: fn(edit Rig) fails Refusal) -> ignorable Bool {
  var changed = copy @plan
  make_change(edit changed) catch refusal {
    toasts.show(report.refusal(refusal), kind: :warning, duration: 3s)
    return false
  }

  walk.return_to_rigging()
  @plan = changed
  true
}

pub fn tie(from: Grip, to: Grip) {
  change(it => it.tie(from.hold, to.hold, aim.feet_between(from.position, to.position)))
}

pub fn lengthen(rope: Size, feet: Int) { change(it => it.resize(rope, it.ropes[rope].feet + feet)) }

pub fn remove(rope: Size) { change(it => it.remove(rope)) }

pub fn use_sample() {
  sample = @level.rig_of(@level.sample_rig)
  change(it => it = sample)
  walk.reset()
}

pub fn open(index: Size) {
  if index == @level_index { return }
  @level_index = index
  @plan = Rig(@level.supply)
  walk.reset()
}
