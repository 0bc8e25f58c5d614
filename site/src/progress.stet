// What the browser keeps between visits. Levels are known by name, so they can be reordered.
import json { Json }
import storage
import ./game
import ./rules/level { Level }
import ./rules/rig { Rope }

// `open` is a level's name, or the id of one of the player's own crossings. `best` has the least
// rope that each level has been crossed on.
data Progress {
  open: Text = "",
  ropes: Map<Text, List<Rope>> = Map(),
  best: Map<Text, Int> = Map(),
}

Progress is Json

live saved = storage.slot("progress", Progress {}, on.outside_change: game.follow_other_tab())

pub fn last_open() -> Text { @saved.value.open }
pub fn ropes_on(level: Level) -> List<Rope> { @saved.value.ropes.get(level.name) else [] }
pub fn best_on(level: Level) -> Int? { @saved.value.best.get(level.name) }

pub fn has_star(level: Level) -> Bool {
  best_on(level) is some(feet) and level.par is some(par) and feet <= par
}

pub fn save_open(id: Str) { @saved.change(it => it.open = id) }
pub fn save_ropes(level: Level, ropes: [Rope]) { @saved.change(it => it.ropes[level.name] = ropes) }

pub fn save_win(level: Level, feet: Int) {
  @saved.change(it => it.best[level.name] = min(feet, it.best.get(level.name) else feet))
}
