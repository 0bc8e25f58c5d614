// The level that's open and the rig that's being built on it.
import unicode
import extra/undo
import widgets/toasts
import ./pointer
import ./progress
import ./rules/aim { Grip }
import ./rules/custom { Custom }
import ./rules/edits { Edit }
import ./rules/flaw { Flaw }
import ./rules/levels
import ./rules/report
import ./rules/rig { Point, Refusal, Rig, Rope }
import ./shelf
import ./sound
import ./walk

pub type Selection = rope(Size) | knot(Point)

// One of the eight levels with its rig, or one of the player's own crossings.
pub type Work = built_in(index: Size, Rig) | custom(id: Text, Custom)

fn Work.keep_wins_of(edit self, other: Work) {
  if edit self is :custom(_, mine) and other is :custom(_, theirs) { mine.keep_wins_of(theirs) }
}

var work = saved_work(progress.last_open())
pub var selection: Selection? = none
pub var is_editing = false
pub var history = undo.History<Work>.new()

pub live level_index: Size? = if @work is :built_in(index, _) { index } else { none }
pub live own: Custom? = if @work is :custom(_, custom) { custom } else { none }
pub live open_id: Text = if @work is :custom(id, _) { id } else { @level.name }

pub live level = match @work {
  :built_in(index, _) => levels.all[index]
  :custom(_, custom) => custom.level()
}

pub live plan = match @work {
  :built_in(_, rig) => rig
  :custom(_, custom) => custom.plan
}

pub live best = if @own is some(custom) { custom.best() } else { progress.best_on(@level) }

// Makes a change to the rig, or tells the player why it can't be made.
fn change(make_change: fn(edit Rig) fails Refusal) -> ignorable Bool {
  var changed = copy @plan
  make_change(edit changed) catch refusal {
    toasts.show(report.refusal(refusal), kind: :warning, duration: 3s)
    return false
  }

  var rerigged = copy @work
  match edit rerigged {
    :built_in(_, rig) => rig = changed
    :custom(_, custom) => custom.rerig(changed)
  }

  take_step(rerigged)
  true
}

// Makes a change to the player's own crossing, or tells them why it can't be made.
fn change_own(make_change: fn(edit Custom) fails Flaw) {
  var changed = @own else return
  make_change(edit changed) catch flaw {
    toasts.show(flaw.reason(), kind: :warning)
    return
  }

  take_step(:custom(@open_id, changed))
}

pub fn apply(change: Edit) { change_own(it => it.apply(change)) }
pub fn rename(name: Str) { change_own(it => it.rename(unicode.trim(name))) }

pub fn set_editing(is_on: Bool) {
  @is_editing = is_on
  @selection = none
  pointer.cancel()
  walk.return_to_rigging()
}

fn take_step(changed: Work) {
  if changed != @work { @history.record(@work) }
  adopt(changed)
}

// Every change ends a walk, since the walk was on the old rig.
fn adopt(take changed: Work) {
  walk.return_to_rigging()
  changed.keep_wins_of(@work)
  @work = changed

  // If the new web won't settle, the panic comes here, and undoes the change before it's saved.
  _ = walk.shown
  match @work {
    :built_in(_, rig) => progress.save_ropes(@level, rig.ropes)
    :custom(id, custom) => shelf.save(id, custom)
  }
}

pub fn undo_change() {
  var earlier = copy @work
  if not @history.undo(edit earlier) { return }
  @selection = none
  adopt(earlier)
}

pub fn redo_change() {
  var later = copy @work
  if not @history.redo(edit later) { return }
  @selection = none
  adopt(later)
}

pub fn tie(from: Grip, to: Grip) {
  feet = aim.feet_between(from.position, to.position)
  if not change(it => it.tie(from.hold, to.hold, feet)) { return }
  @selection = :rope(@plan.ropes.size - 1)
  sound.pluck(feet)
}

pub fn lengthen(rope: Size, feet: Int) {
  length = @plan.ropes[rope].feet + feet
  if change(it => it.resize(rope, length)) { sound.pluck(length) }
}

pub fn remove(rope: Size) {
  @selection = none
  change(it => it.remove(rope))
}

pub fn select(grip: Grip?) {
  if grip is not none { walk.return_to_rigging() }
  @selection = match grip?.hold {
    some(:along(rope, _)) => :rope(rope)
    some(:at(point)) if point is :knot(_) => :knot(point)
    else => none
  }
}

// Lengthens the selected rope, or slides the selected knot.
pub fn nudge(feet: Int) {
  match @selection else return {
    :rope(index) => lengthen(index, feet)
    :knot(knot) => change(it => it.slide(knot, feet))
  }
}

pub fn replace_ropes(ropes: [Rope]) {
  replacement = @level.rig_of(ropes)
  change(it => it = replacement)
  @selection = none
  walk.reset()
}

pub fn record_win() {
  if edit @work is :custom(_, custom) { custom.record_win() }
  match @work {
    :built_in(index, rig) => progress.save_win(levels.all[index], rig.used())
    :custom(id, custom) => shelf.save(id, custom)
  }
}

pub fn open_level(index: Size) { open(levels.all[index].name) }

pub fn open(id: Str) {
  if id == @open_id { return }
  load(saved_work(id))
  progress.save_open(@open_id)
}

// The player's own crossings are read a moment after the page opens.
task reopen {
  run while not shelf.is_loading

  if shelf.find(progress.last_open()) is not none { open(progress.last_open()) }
}

// Otherwise, a change or an undo here would overwrite what the other tab has built.
pub fn follow_other_tab() {
  theirs = saved_work(@open_id)
  @work.keep_wins_of(theirs)
  if theirs != @work { load(theirs) }
}

// The first level stands in for a crossing that isn't there.
fn saved_work(id: Str) -> Work {
  if shelf.find(id) is some(custom) { return :custom(id, custom) }
  index = levels.all.find_where(it => it.name == id) else 0
  :built_in(index, levels.all[index].rig_of(progress.ropes_on(levels.all[index])))
}

fn load(saved: Work) {
  if not (saved is :custom(id, _) and id == @open_id) { set_editing(false) }
  @work = saved
  @history.clear()
  @selection = none
  walk.reset()
}
