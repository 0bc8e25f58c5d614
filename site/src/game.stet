// The level that's open and the rig that's being built on it.
import unicode
import extra/undo
import widgets/toasts
import ./pointer
import ./progress
import ./rules/aim { Grip }
import ./rules/custom { Custom }
import ./rules/edits { Edit }
import ./rules/flaw { Flaw }
import ./rules/levels
import ./rules/report
import ./rules/rig { Point, Refusal, Rig, Rope }
import ./shelf
import ./sound
import ./walk
import ./work { Work }

pub type Selection = rope(Size) | knot(Point)

var work = Work.saved_as(progress.last_open())
pub var selection: Selection? = none
pub var is_editing = false
pub var history = undo.History<Work>.new()

pub live open_id = @work.id()
pub live level = @work.level()
pub live level_index = @work.level_index()
pub live own = @work.own()
pub live plan = @work.plan()
pub live best = if @own is some(custom) { custom.best() } else { progress.best_on(@level) }

// Makes a change to the rig, or tells the player why it can't be made.
fn change_rig(make_change: fn(edit Rig) fails Refusal) -> ignorable Bool {
  var changed = copy @plan
  make_change(edit changed) catch refusal {
    toasts.show(report.refusal(refusal), kind: :warning, duration: 3s)
    return false
  }

  take_step(@work.with_rig(changed))
  true
}

// Makes a change to the player's own crossing, or tells them why it can't be made.
fn change_custom(make_change: fn(edit Custom) fails Flaw) {
  var changed = @own else return
  make_change(edit changed) catch flaw {
    toasts.show(flaw.reason(), kind: :warning)
    return
  }

  take_step(:custom(@open_id, changed))
}

pub fn apply(change: Edit) { change_custom(it => it.apply(change)) }
pub fn rename(name: Str) { change_custom(it => it.rename(unicode.trim(name))) }

pub fn set_editing(is_on: Bool) {
  @is_editing = is_on
  @selection = none
  pointer.cancel()
  walk.return_to_rigging()
}

fn take_step(changed: Work) {
  if changed != @work { @history.record(@work) }
  adopt(changed)
}

// Every change ends a walk, since the walk was on the old rig.
fn adopt(take changed: Work) {
  walk.return_to_rigging()
  changed.keep_wins_of(@work)
  @work = changed

  // If the new web won't settle, the panic comes here, and undoes the change before it's saved.
  _ = walk.shown
  @work.save()
}

pub fn undo_change() { retrace(it => @history.undo(edit it)) }
pub fn redo_change() { retrace(it => @history.redo(edit it)) }

// Takes a step back or forward through the history, if there's one to take.
fn retrace(step: fn(edit Work) -> Bool) {
  var reached = copy @work
  if not step(edit reached) { return }
  @selection = none
  adopt(reached)
}

pub fn tie(from: Grip, to: Grip) {
  feet = aim.feet_between(from.position, to.position)
  if not change_rig(it => it.tie(from.hold, to.hold, feet)) { return }
  @selection = :rope(@plan.ropes.size - 1)
  sound.pluck(feet)
}

pub fn lengthen(rope: Size, feet: Int) {
  length = @plan.ropes[rope].feet + feet
  if change_rig(it => it.resize(rope, length)) { sound.pluck(length) }
}

pub fn remove(rope: Size) {
  @selection = none
  change_rig(it => it.remove(rope))
}

pub fn select(grip: Grip?) {
  if grip is not none { walk.return_to_rigging() }
  @selection = match grip?.hold {
    some(:along(rope, _)) => :rope(rope)
    some(:at(point)) if point is :knot(_) => :knot(point)
    else => none
  }
}

// Lengthens the selected rope, or slides the selected knot.
pub fn nudge(feet: Int) {
  match @selection else return {
    :rope(index) => lengthen(index, feet)
    :knot(knot) => change_rig(it => it.slide(knot, feet))
  }
}

pub fn replace_ropes(ropes: [Rope]) {
  replacement = @level.rig_of(ropes)
  change_rig(it => it = replacement)
  @selection = none
  walk.reset()
}

pub fn record_win() {
  @work.record_win()
  @work.save(has_won: true)
}

pub fn open_level(index: Size) { open(levels.all[index].name) }

pub fn open(id: Str) {
  if id == @open_id { return }
  load(Work.saved_as(id))
  progress.save_open(@open_id)
}

// The player's own crossings are read a moment after the page opens.
task reopen {
  run while not shelf.is_loading

  if shelf.find(progress.last_open()) is not none { open(progress.last_open()) }
}

// Otherwise, a change or an undo here would overwrite what the other tab has built.
pub fn follow_other_tab() {
  theirs = Work.saved_as(@open_id)
  @work.keep_wins_of(theirs)
  if theirs != @work { load(theirs) }
}

fn load(opened: Work) {
  is_same_custom = opened.level_index() is none and opened.id() == @open_id
  if not is_same_custom { set_editing(false) }
  @work = opened
  @history.clear()
  @selection = none
  walk.reset()
}
