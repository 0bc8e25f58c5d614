import ./aim
import ./crossing
import ./web

fn gets_across(level: Level, ropes: [Rope]) -> Bool {
  crossing.attempt(level, level.rig_of(ropes))?.verdict.outcome == :crossed
}

test "each sample rig works, and leaves the star to be earned" {
  level = all[each(0..all.size)]
  expect gets_across(level, level.sample_rig)
  expect level.sample_rig.sum(it => it.feet) > level.par
}

// Shorter lengths for the ropes of each sample rig, which a search found.
const thrifty: List<List<Feet>> = [
  [81], [3, 74, 24], [43, 48, 23], [51, 43, 11], [63, 30, 33], [22, 49, 22, 31, 31],
  [24, 47, 30, 16, 12], [32, 59, 28, 20, 28, 28, 16],
]

test "each star can be earned" {
  index = each(0..all.size)
  (level, lengths) = (all[index], thrifty[index])
  ropes = List.filled_by(lengths.size, i => Rope { ..level.sample_rig[i], feet: lengths[i] })
  expect gets_across(level, ropes) and ropes.sum(it => it.feet) <= level.par
}

test "after the first level, no single line will do" {
  level = all[each(1..all.size)]
  for feet in 1..=level.supply { expect not gets_across(level, [rope(a, b, feet)]) }
}

test "ropes that don't suit a level give an empty rig" {
  unfit =
    each(rope(a, c, 9), rope(a, :knot(13), 9), rope(a, a, 9), rope(a, b, 101), rope(one, two, 9))
  expect all[0].rig_of([unfit]).ropes.is_empty()
}

type Move = tie(u8, u8) | resize(u8, i8) | slide(u8, i8) | remove(u8)

fn play(level: Level, edit plan: rig.Rig, move: Move) {
  count = plan.ropes.size
  match move {
    :tie(first, second) => {
      grips = aim.grips(level, web.hang(level, plan))
      (from, to) = (grips[Int(first) % grips.size], grips[Int(second) % grips.size])
      plan.tie(from.hold, to.hold, aim.feet_between(from.position, to.position))
    }
    :resize(index, feet) => if count > 0 { plan.resize(Int(index) % count, feet) }
    :slide(knot, feet) => plan.slide(:knot(knot % 4), feet)
    :remove(index) => if count > 0 { plan.remove(Int(index) % count) }
  }
}

// Adds up the pulls that the page would show, without the solver's help.
fn force_left_on_walker(level: Level, settled: web.Web) -> F64 {
  var force = level.wind() + xy(0.0, 150.0)
  for span in settled.spans {
    if span.from == settled.walker { force += (span.to - span.from).direction() * span.pull }
    if span.to == settled.walker { force += (span.from - span.to).direction() * span.pull }
  }

  force.length()
}

test "whatever the player builds, the ropes hold her in balance" (number: u8, moves: List<Move>) {
  level = Level { ..all[Int(number) % all.size], supply: 400 }
  var plan = level.rig_of(level.sample_rig)
  for move in moves {
    play(level, edit plan, move) catch _ { continue }
  }

  expect level.rig_of(plan.ropes) == plan
  walk = crossing.attempt(level, plan) else return
  for step in walk.steps.filter(step => step.spot.point() is none) {
    expect force_left_on_walker(level, step.web) < 0.01
  }
}
