import test_tabs { wait }
import ./player { color_at, open_still, open_with_line }
import ./rules/crossing
import ./rules/level { Level }
import ./rules/levels
import ./rules/rig { Feet, Rig, Rope }
import ./rules/vector { Vector, xy }
import ./rules/verdict

with test_tabs

// A line of 90 ft hangs 21.3 ft when it's empty, and 24.4 ft under her. Her shoulders are then
// 31 + 24.4 - 4.5 = 50.9 ft down the picture.
test "the empty line and the band of her reach are drawn where they belong" {
  tab = open_with_line(90)
  tab.press("escape")
  wait(2s)
  expect color_at(tab, 60.0, 52.3).a > 120
  expect color_at(tab, 60.0, 53.1).a > 30 and color_at(tab, 60.0, 48.7).a > 30
  expect color_at(tab, 60.0, 53.8).a == 0 and color_at(tab, 60.0, 48.0).a == 0
}

// A's load is 195 of 300 lb, so its dial is filled to about eight o'clock.
test "an anchor's dial shows its share of the limit" {
  tab = open_with_line(82)
  tab.type("Try her weight", "41")
  wait(1s)
  expect color_at(tab, 22.0, 32.4).g > 200 and color_at(tab, 20.6, 31.0).g < 150
}

// The hint's rig, with its ropes at these lengths.
fn recut(level: Level, lengths: [Feet]) -> Rig {
  level.rig_of(List.filled_by(lengths.size, i => Rope { ..level.sample_rig[i], feet: lengths[i] }))
}

// In one foot of rope her shoulders swing from (24.6, 39.5) to (28.4, 39.7). The first point here
// is 2.1 ft from the second of those, and the other is 2.9 ft from both.
test "the band leaves out what she swings past between two steps" {
  rotten_ledge = levels.all[1]
  tab = open_still(rotten_ledge, recut(rotten_ledge, [24, 69, 26]))
  expect color_at(tab, 28.4, 41.8).a > 30
  expect color_at(tab, 26.4, 41.8).a == 0
}

// The band alone is white at 15%. A pixel that has a rope or a glow on it too says nothing.
const band = test_tabs.TestColor { r: 255, g: 255, b: 255, a: 38 }

test "wherever a flag hung, she'd touch it if the band is there, and miss it if nothing is" {
  set_time_limit(120s)
  (index, lengths) =
    each<(Int, List<Feet>)>((0, [90]), (1, [24, 69, 26]), (3, [9, 8, 1]), (4, [72, 37, 36]))
  level = levels.all[index]
  plan = recut(level, lengths)
  path = crossing.attempt(level, plan)?.shoulder_path() else panic("there's a route")
  strides = List.filled_by(path.size - 1, i => (path[i], path[i + 1]))
  var flags = List<Vector>()
  for (from, to) in strides.sorted_by(stride => -stride.0.distance_to(stride.1))[..4] {
    aside = xy(from.y - to.y, to.x - from.x).direction()
    for feet in [-2.8, -2.2, 2.2, 2.8] {
      flags.extend([from + aside * feet, from.toward(to, 0.5) + aside * feet])
    }
  }

  steps = crossing.attempt(Level { ..level, flags }, plan)?.steps else panic("there's a route")
  tab = open_still(level, plan)
  colors = flags.map(flag => color_at(tab, flag.x, flag.y))
  expect colors.has(band) and colors.any(color => color.a == 0)
  for flag, color in colors {
    if verdict.is_touched(steps, flag) { expect color.a > 0 } else { expect color != band }
  }
}
