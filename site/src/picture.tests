import test_tabs { wait }
import ./player { color_at, open_still, open_with_line }
import ./rules/attempt { Attempt }
import ./rules/drape
import ./rules/fixtures { recut }
import ./rules/level { Level }
import ./rules/levels
import ./rules/rig { Feet }
import ./rules/vector { Vector, xy }
import ./rules/verdict
import ./rules/web
import ./setter

with test_tabs

// A line of 90 ft hangs 21.3 ft when it's empty, and 24.4 ft under her. Her shoulders are then
// 31 + 24.4 - 4.5 = 50.9 ft down the picture.
test "the empty line and the band of her reach are drawn where they belong" {
  tab = open_with_line(90)
  tab.press("escape")
  wait(2s)
  expect color_at(tab, 60.0, 52.3).a > 120
  expect color_at(tab, 60.0, 53.1).a > 30 and color_at(tab, 60.0, 48.7).a > 30
  expect color_at(tab, 60.0, 53.8).a == 0 and color_at(tab, 60.0, 48.0).a == 0
}

// A's load is 195 of 300 lb, so its dial is filled to about eight o'clock.
test "an anchor's dial shows its share of the limit" {
  tab = open_with_line(82)
  tab.type("Try her weight", "41")
  wait(1s)
  expect color_at(tab, 22.0, 32.4).g > 200 and color_at(tab, 20.6, 31.0).g < 150
}

// In one foot of rope her shoulders swing from (24.6, 39.5) to (28.4, 39.7). The first point here
// is 2.1 ft from the second of those, and the other is 2.9 ft from both.
test "the band leaves out what she swings past between two steps" {
  rotten_ledge = levels.all[1]
  tab = open_still(rotten_ledge, recut(rotten_ledge, [24, 69, 26]))
  expect color_at(tab, 28.4, 41.8).a > 30
  expect color_at(tab, 26.4, 41.8).a == 0
}

// The band alone is white at 15%. A pixel that has a rope or a glow on it too says nothing.
const band = test_tabs.TestColor { r: 255, g: 255, b: 255, a: 38 }

test "wherever a flag hung, she'd touch it if the band is there, and miss it if nothing is" {
  set_time_limit(120s)
  (index, lengths) =
    each<(Int, List<Feet>)>((0, [90]), (1, [24, 69, 26]), (3, [9, 8, 1]), (4, [72, 37, 36]))
  level = levels.all[index]
  plan = recut(level, lengths)
  path = Attempt.of(level, plan)?.shoulder_path() else panic("there's a route")
  strides = List.filled_by(path.size - 1, i => (path[i], path[i + 1]))
  var flags = List<Vector>()
  for (from, to) in strides.sorted_by(stride => -stride.0.distance_to(stride.1))[..4] {
    aside = xy(from.y - to.y, to.x - from.x).direction()
    for feet in [-2.8, -2.2, 2.2, 2.8] {
      flags.extend([from + aside * feet, from.toward(to, 0.5) + aside * feet])
    }
  }

  steps = Attempt.of(Level { ..level, flags }, plan)?.steps else panic("there's a route")
  tab = open_still(level, plan)
  colors = flags.map(flag => color_at(tab, flag.x, flag.y))
  expect colors.has(band) and colors.any(color => color.a == 0)
  for flag, color in colors {
    if verdict.is_touched(steps, flag) { expect color.a > 0 } else { expect color != band }
  }
}

// The legend's colors for 0, 100 and 200 lb.
const legend = [[92.0, 214.0, 255.0], [95.0, 227.0, 154.0], [255.0, 228.0, 92.0]]

// On The Needle she hangs straight down from A, and her rope is slack ahead of her.
test "every taut span has the legend's color for its pull, and no slack one is colored" {
  (index, foot) = each((7, 50), (2, 2))
  level = levels.all[index]
  plan = level.rig_of(level.sample_rig)
  steps = Attempt.of(level, plan)?.steps else panic("there's a route")
  tab = open_still(level, plan)
  tab.type("Try her weight", "{foot}")
  wait(1s)

  // She and the knots hide a short span.
  for span in steps[foot].web.spans.filter(span => span.length > 10.0) {
    middle = drape.point_along(drape.curve(span, web.knot_load(level)), 0.45)
    color = color_at(tab, middle.x, middle.y)
    expect (color.a == 255) == (span.pull > 0.0)
    if span.pull == 0.0 { continue }
    (low, share) =
      ((span.pull / 100.0).floor().to_int_clamped(), span.pull.floor_mod(100.0) / 100.0)
    for i, channel in [color.r, color.g, color.b] {
      expect F64(channel).is_near(legend[low][i] * (1.0 - share) + legend[low + 1][i] * share, 1.0)
    }
  }
}

// The pixels in and around a flag's number.
fn number_colors(tab: test_tabs.BrowserTab, flag: Vector) -> List<test_tabs.TestColor> {
  [-0.4, 0.0, 0.4].flat_map(x => [-0.7, -0.2, 0.3].map(y => color_at(tab, flag.x + x, flag.y + y)))
}

// A flag is gold with the rig and white without it. Those are equally red, so only the number's
// ink makes a pixel less so, and only a rope or a knot could make it bluer than gold.
test "no rope or knot hides a flag's number on Night Web's hint" {
  set_time_limit(120s)
  night_web = levels.all[7]
  tab = open_still(night_web, night_web.rig_of(night_web.sample_rig))
  rigged = night_web.flags.flat_map(flag => number_colors(tab, flag))

  // Knot 2 is drawn a little above and right of flag 4's number, in front of the cloth's corner.
  knot = color_at(tab, 80.05, 25.65)
  tab.click("Take it all down")
  wait(1s)
  bare = night_web.flags.flat_map(flag => number_colors(tab, flag))
  expect rigged.map(color => color.r) == bare.map(color => color.r)
  expect rigged.all(color => color.b <= 0x66) and rigged.any(color => color.r < 100)
  expect knot == test_tabs.TestColor { r: 255, g: 255, b: 255, a: 255 }
}

test "an anchor's figures keep off a flag that a setter hangs beside it" {
  tab = setter.open_new()
  tab.click("Edit")
  setter.add(tab, "spire", 40, 30)
  setter.add(tab, "flag", 40, 26)
  tab.click("Anchor on Spire 1")
  wait(1s)
  expect color_at(tab, 40.9, 26.0).r == 255 and color_at(tab, 40.0, 33.5).a > 200
}
