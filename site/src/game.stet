// The level that's open and the rig that's being built on it.
import extra/undo
import widgets/toasts
import ./progress
import ./rules/aim { Grip }
import ./rules/levels
import ./rules/report
import ./rules/rig { Point, Refusal, Rig, Rope }
import ./sound
import ./walk

pub type Selection = rope(Size) | knot(Point)

pub var level_index: Size = progress.last_open()
pub var plan = saved_rig(progress.last_open())
pub var selection: Selection? = none
pub var history = undo.History<Rig>.new()

pub live level = levels.all[@level_index]

// Makes a change to the rig, or tells the player why it can't be made.
fn change(make_change: fn(edit Rig) fails Refusal) -> ignorable Bool {
  var changed = copy @plan
  make_change(edit changed) catch refusal {
    toasts.show(report.refusal(refusal), kind: :warning, duration: 3s)
    return false
  }

  if changed != @plan { @history.record(@plan) }
  adopt(changed)
  true
}

// Every change ends a walk, since the walk was on the old rig.
fn adopt(changed: Rig) {
  walk.return_to_rigging()
  @plan = changed

  // If the new web won't settle, the panic comes here, and undoes the change before it's saved.
  _ = walk.shown
  progress.save_ropes(@level, changed.ropes)
}

pub fn undo_change() {
  var earlier = copy @plan
  if not @history.undo(edit earlier) { return }
  @selection = none
  adopt(earlier)
}

pub fn redo_change() {
  var later = copy @plan
  if not @history.redo(edit later) { return }
  @selection = none
  adopt(later)
}

pub fn tie(from: Grip, to: Grip) {
  feet = aim.feet_between(from.position, to.position)
  if not change(it => it.tie(from.hold, to.hold, feet)) { return }
  @selection = :rope(@plan.ropes.size - 1)
  sound.pluck(feet)
}

pub fn lengthen(rope: Size, feet: Int) {
  length = @plan.ropes[rope].feet + feet
  if change(it => it.resize(rope, length)) { sound.pluck(length) }
}

pub fn remove(rope: Size) {
  @selection = none
  change(it => it.remove(rope))
}

pub fn select(grip: Grip?) {
  if grip is not none { walk.return_to_rigging() }
  @selection = match grip?.hold {
    some(:along(rope, _)) => :rope(rope)
    some(:at(point)) if point is :knot(_) => :knot(point)
    else => none
  }
}

// Lengthens the selected rope, or slides the selected knot.
pub fn nudge(feet: Int) {
  match @selection else return {
    :rope(index) => lengthen(index, feet)
    :knot(knot) => change(it => it.slide(knot, feet))
  }
}

pub fn replace_ropes(ropes: [Rope]) {
  replacement = @level.rig_of(ropes)
  change(it => it = replacement)
  @selection = none
  walk.reset()
}

pub fn open(index: Size) {
  if index == @level_index { return }
  @level_index = index
  progress.save_open(@level)
  load()
}

// Otherwise, a change or an undo here would overwrite what the other tab has built.
pub fn follow_other_tab() {
  if saved_rig(@level_index) != @plan { load() }
}

fn saved_rig(index: Size) -> Rig {
  levels.all[index].rig_of(progress.ropes_on(levels.all[index]))
}

fn load() {
  @plan = saved_rig(@level_index)
  @history.clear()
  @selection = none
  walk.reset()
}
