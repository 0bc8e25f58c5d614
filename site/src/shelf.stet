// "My crossings", as the browser keeps them. Each has a record of its own, so that one which can't
// be read costs no other.
import json { Json }
import storage
import ./game
import ./rules/custom { Custom }
import ./rules/saved { Saved }

// Saves hold these two names, so they mustn't change.
data Record is Json { order: Int, crossing: Saved }

pub data Entry { key id: Text, saved: Saved }

live records = storage.records<Record>("crossings", on.outside_change: game.follow_other_tab())

pub live is_loading = @records.is_loading

// These are in the order that they were added.
pub live entries = @records.all
  .map((id, record) => (record.order, Entry { id, saved: record.crossing }))
  .sorted_by(((order, _)) => order)
  .filter_map(((_, entry)) => if is_sound(entry.saved) { some(entry) } else { none })

pub live unreadable_count = @records.unreadable.size + @records.all.size - @entries.size

fn is_sound(saved: Saved) -> Bool {
  saved.check() catch _ { return false }
  true
}

pub fn find(id: Str) -> Custom? {
  (try @records.all.get(id)).crossing.restore() catch _ { return none }
}

pub fn add(id: Str, custom: Custom) {
  order = @records.all.map((_, record) => record.order).max() else 0
  @records.set(id, Record { order: order.saturating_add(1), crossing: Saved.of(custom) })
}

pub fn save(id: Str, custom: Custom) { @records.change(id, it => it.crossing = Saved.of(custom)) }

pub fn remove(id: Str) { @records.remove(id) }
