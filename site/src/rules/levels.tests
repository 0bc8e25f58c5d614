import random
import ./aim
import ./attempt { Attempt }
import ./fixtures { recut }
import ./statics { expect_balance_throughout }
import ./web

fn gets_across(level: Level, ropes: [Rope]) -> Bool {
  Attempt.of(level, level.rig_of(ropes))?.verdict.outcome == :crossed
}

test "each sample rig works, and leaves the star to be earned" {
  level = all[each(0..all.size)]
  expect gets_across(level, level.sample_rig)
  expect level.par is some(par) and level.sample_rig.sum(it => it.feet) > par
}

// Shorter lengths for the ropes of each sample rig, which a search found.
const thrifty: List<List<Feet>> = [
  [81], [3, 74, 24], [43, 48, 23], [51, 43, 11], [63, 30, 33], [22, 49, 22, 31, 31],
  [24, 47, 30, 16, 12], [32, 59, 28, 20, 28, 28, 16],
]

test "each star can be earned" {
  index = each(0..all.size)
  level = all[index]
  ropes = recut(level, thrifty[index]).ropes
  expect gets_across(level, ropes) and level.par is some(par) and ropes.sum(it => it.feet) <= par
}

test "after the first level, no single line will do" {
  level = all[each(1..all.size)]
  for feet in 1..=level.supply { expect not gets_across(level, [rope(a, b, feet)]) }
}

// The proof of the side that's named for a missed flag relies on this.
test "every flag hangs to the right of A and the left of B" {
  level = all[each(0..all.size)]
  (left, right) = (level.anchors[0].position.x, level.anchors[1].position.x)
  expect level.flags.all(flag => left < flag.x < right)
}

test "ropes that don't suit a level give an empty rig" {
  unfit =
    each(rope(a, c, 9), rope(a, :knot(13), 9), rope(a, a, 9), rope(a, b, 101), rope(one, two, 9))
  expect all[0].rig_of([unfit]).ropes.is_empty()
}

test "one rope that can't be tied spoils the whole list" {
  unfit = each(rope(c, a, 9), rope(:knot(0), a, 9), rope(b, a, 9), rope(a, one, 21))
  expect all[0].rig_of([rope(a, b, 80), unfit]).ropes.is_empty()
}

type Move = tie(u8, u8) | resize(u8, i8) | slide(u8, i8) | remove(u8)

fn play(level: Level, edit plan: rig.Rig, move: Move) {
  count = plan.ropes.size
  match move {
    :tie(first, second) => {
      grips = aim.grips(level, web.hang(level, plan))
      (from, to) = (grips[Int(first) % grips.size], grips[Int(second) % grips.size])
      plan.tie(from.hold, to.hold, aim.feet_between(from.position, to.position))
    }
    :resize(index, feet) => if count > 0 { plan.resize(Int(index) % count, feet) }
    :slide(knot, feet) => plan.slide(:knot(knot % 4), feet)
    :remove(index) => if count > 0 { plan.remove(Int(index) % count) }
  }
}

test "whatever the player builds, the ropes hold her in balance" (number: u8, moves: List<Move>) {
  level = Level { ..all[Int(number) % all.size], supply: 400 }
  var plan = level.rig_of(level.sample_rig)
  for move in moves {
    play(level, edit plan, move) catch _ { continue }
  }

  expect level.rig_of(plan.ropes) == plan
  expect_balance_throughout(level, plan)
}

// No knot can be tied on the first level, which has only two anchors.
test "a web of twelve knots hangs in balance" {
  index = each(1..all.size)
  level = Level { ..all[index], supply: 1000 }
  var plan = level.rig_of(level.sample_rig), dice = random.new(index)
  while plan.knots().size < 12 {
    play(level, edit plan, :tie(u8(dice.below(256)), u8(dice.below(256)))) catch _ { continue }
  }

  expect_balance_throughout(level, plan)
}

// A search found this one, which takes 219 rounds. Its loose ends have a long way to swing.
test "a rig that's slow to settle still comes to rest" {
  (three, four, six) = (Point.knot(3), Point.knot(4), Point.knot(6))
  plan = gale().rig_of([
    rope(one, b, 36),
    rope(c, two, 15),
    rope(six, one, 14),
    rope(six, two, 45),
    rope(four, c, 16),
    rope(three, b, 11),
  ])
  expect plan.ropes.size == 6
  expect_balance_throughout(gale(), plan)
}

test "a rig with every rope hauled in to a foot comes to rest" {
  level = all[each(0..all.size)]
  plan = recut(level, List.filled(level.sample_rig.size, 1))
  expect_balance_throughout(level, plan)
}
