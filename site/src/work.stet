// What the player has open: one of the eight levels with its rig, or one of their own crossings.
import ./progress
import ./rules/custom { Custom }
import ./rules/level { Level }
import ./rules/levels
import ./rules/rig { Rig }
import ./shelf

pub type Work = built_in(index: Size, Rig) | custom(id: Text, Custom)

// What's saved under this id. The first level stands in for a crossing that isn't there.
pub fn Work.saved_as(id: Str) -> Work {
  if shelf.find(id) is some(custom) { return :custom(id, custom) }
  index = levels.all.find_where(it => it.name == id) else 0
  :built_in(index, levels.all[index].rig_of(progress.ropes_on(levels.all[index])))
}

// A player's own crossing holds its wins, while a level's best is saved apart from its rig.
pub fn Work.save(self, has_won: Bool = false) {
  match self {
    :built_in(index, rig) if has_won => progress.save_win(levels.all[index], rig.used())
    :built_in(index, rig) => progress.save_ropes(levels.all[index], rig.ropes)
    :custom(id, custom) => shelf.save(id, custom)
  }
}

pub table Work.id(self) -> Text {
  :built_in(index, _) => levels.all[index].name
  :custom(id, _)      => id
}

pub table Work.level(self) -> Level {
  :built_in(index, _) => levels.all[index]
  :custom(_, custom)  => custom.level()
}

pub table Work.plan(self) -> Rig {
  :built_in(_, rig)  => rig
  :custom(_, custom) => custom.plan
}

pub fn Work.level_index(self) -> Size? {
  if self is :built_in(index, _) { index } else { none }
}

pub fn Work.own(self) -> Custom? {
  if self is :custom(_, custom) { custom } else { none }
}

pub fn Work.with_rig(take self, plan: Rig) -> Work {
  match edit self {
    :built_in(_, rig) => rig = plan
    :custom(_, custom) => custom.rerig(plan)
  }

  self
}

pub fn Work.record_win(edit self) {
  if edit self is :custom(_, custom) { custom.record_win() }
}

pub fn Work.keep_wins_of(edit self, other: Work) {
  if edit self is :custom(_, mine) and other is :custom(_, theirs) { mine.keep_wins_of(theirs) }
}
