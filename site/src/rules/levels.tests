import ./crossing

fn gets_across(level: Level, ropes: [Rope]) -> Bool {
  crossing.attempt(level, level.rig_of(ropes))?.verdict.outcome == :crossed
}

test "each sample rig works, and leaves the star to be earned" {
  level = all[each(0..all.size)]
  expect gets_across(level, level.sample_rig)
  expect level.sample_rig.sum(it => it.feet) > level.par
}

// Shorter lengths for the ropes of each sample rig, which a search found.
const thrifty: List<List<Feet>> = [
  [81], [3, 74, 24], [43, 48, 23], [51, 43, 11], [63, 30, 33], [22, 49, 22, 31, 31],
  [24, 47, 30, 16, 12], [32, 59, 28, 20, 28, 28, 16],
]

test "each star can be earned" {
  index = each(0..all.size)
  (level, lengths) = (all[index], thrifty[index])
  ropes = List.filled_by(lengths.size, i => Rope { ..level.sample_rig[i], feet: lengths[i] })
  expect gets_across(level, ropes) and ropes.sum(it => it.feet) <= level.par
}

test "after the first level, no single line will do" {
  level = all[each(1..all.size)]
  for feet in 1..=level.supply { expect not gets_across(level, [rope(a, b, feet)]) }
}

test "ropes that don't suit a level give an empty rig" {
  unfit =
    each(rope(a, c, 9), rope(a, :knot(13), 9), rope(a, a, 9), rope(a, b, 101), rope(one, two, 9))
  expect all[0].rig_of([unfit]).ropes.is_empty()
}
