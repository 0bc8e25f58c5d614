import ./aim
import ./fixtures { crossed_on, rope, send }
import ./layout { Crag, at }
import ./link { Shared }
import ./rig { Feet, Rope, finish, start }
import ./saved { Saved }

fn star_after(lengths: [Feet]) -> Int? {
  custom = crossed_on(lengths)
  expect custom.best() == custom.level().par
  expect custom.level().sample_rig.first()?.feet == custom.level().par
  custom.level().par
}

// A line of 76 ft overloads A, and one of 80 misses the flag.
test star_after {
  []           => none
  [76, 80]     => none
  [83]         => 83
  [83, 81, 83] => 81
  [83, 80]     => 83
}

test "of two wins on equal rope, the earlier is the hint's rig" {
  var custom = crossed_on([81])
  send(edit custom, [rope(finish, start, 81)])
  expect custom.level().sample_rig == [rope(start, finish, 81)]
}

test "any edit withdraws the star, even if its rig would still win" {
  var custom = crossed_on([81])
  custom.apply(
    each(
      Edit.supply(101),
      :wind(7),
      :limit(0, 301),
      :add_flag(at(60, 43)),
      :move(:flag(0), at(61, 43)),
      :add_rock(Crag { shape: :horn, tip: at(5, 5) }),
    )
  )
  expect custom.best() is none and custom.level().par is none
  expect custom.level().hint == "" and custom.level().sample_rig == []
}

test "a new name, a refused edit or one that changes nothing leaves the star" {
  var custom = crossed_on([81])
  custom.apply(:wind(8))
  expect custom.apply(:wind(51)) fails Flaw.wind
  expect custom.rename(each("", "é".repeat(31))) fails Flaw.name
  expect custom == crossed_on([81])
  custom.rename(each("x", "é".repeat(30)))
  expect custom.best() == 81
}

test "a step that Undo brings back takes a later win only if it has the same layout" {
  var same = crossed_on([83]), windier = crossed_on([])
  windier.apply(:wind(9))
  same.keep_wins_of(crossed_on([81]))
  windier.keep_wins_of(same)
  expect same.best() == 81 and same.plan.used() == 83 and windier.best() is none
  same.keep_wins_of(windier)
  expect same.best() == 81
}

test "a crossing is restored as it was saved, but not with a star that can't be won" {
  expect Saved.of(crossed_on([])).restore() == crossed_on([])
  var saved = Saved.of(crossed_on([81, 90]))
  expect saved.restore() == crossed_on([81, 90])
  saved.layout.anchors[0].limit = 170
  expect saved.restore().star is none
  saved.layout.anchors[0].limit = 0
  expect saved.restore() fails Flaw.limit
}

type FarAcross = Int where 95 <= it <= 105
type NearlyLevel = Int where 22 <= it <= 40

test "a tight line's win is kept just if a friend can tie one" (x: FarAcross, y: NearlyLevel) {
  gap = Layout { ..fixtures.tight, finish: at(x, y), flags: [at((22 + x) / 2, (31 + y) / 2)] }
  needed = aim.feet_between(gap.start.vector(), gap.finish.vector())
  set = Layout { ..gap, supply: needed - each(0, 1) }
  ropes: List<Rope> = [rope(start, finish, needed - 1)]
  expect gets_across(set, set.level().rig_of(ropes))

  var friends = Rig(set.supply), can_tie = true
  friends.tie(:at(start), :at(finish), needed) catch _ { can_tie = false }
  expect stars_for(set, ropes) == [can_tie, can_tie, can_tie]
}

// Whether a rig gives a crossing its star when she's sent, when it's read from a save, and when it
// comes in a link.
fn stars_for(set: Layout, ropes: [Rope]) -> List<Bool> {
  saved = Saved { name: "Mine", layout: set, ropes, star_ropes: ropes, role: :setter }
  var sent = Saved { ..saved, star_ropes: [] }.restore(), is_accepted = true
  sent.record_win()
  _ = Shared { name: "Mine", layout: set, star: sent.plan.used(), ropes }.accept() catch _ {
    is_accepted = false
  }

  [sent.star is not none, saved.restore().star is not none, is_accepted]
}

const knotted_line: List<Rope> = [rope(start, :knot(1), 40), rope(:knot(1), finish, 41)]

test "a knot earns a star only with a third anchor, even one that it isn't tied to" {
  var set = layout.first_light
  expect gets_across(set, set.level().rig_of(knotted_line))
  set.rocks.push(Crag { shape: :horn, tip: at(60, 10) })
  expect stars_for(set, knotted_line) == [false, false, false]
  set.anchors.push(layout.Bolt { seat: :rock(0), limit: 300 })
  expect stars_for(set, knotted_line) == [true, true, true]
}

test "a win that earns no star leaves an earlier one, in the save too" {
  var custom = crossed_on([83])
  send(edit custom, knotted_line)
  expect custom.why_no_star() == Flaw.no_third_anchor and custom.best() == 83
  expect Saved.of(custom).restore() == custom
}

test "if both the supply and a knot would stop a friend, the supply is the reason given" {
  plan = fixtures.tight.level().rig_of([rope(start, :knot(1), 40), rope(:knot(1), finish, 35)])
  expect snag_in(fixtures.tight, plan) == Flaw.short_supply(76)
}
