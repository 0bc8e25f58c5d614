import test_tabs
import ../player {
  choose_level, click_at, cross, dock, drag, open_with_line, picked, ropes, supply,
}
import ../rules/fixtures { hanging }
import ../rules/levels

with test_tabs

test "a new rope is selected, and the advice follows its length" {
  tab = open_with_line(76)
  expect dock(tab) == ["The pale band is her reach, and it covers 0 of 1 flag. Keep adjusting."]
  tab.click("Lengthen by 5 ft")
  expect picked(tab) == ["Rope A–B", "81 ft"]
  expect dock(tab)[0].starts_with("Her reach covers every flag.")
  tab.click("Remove this rope")
  expect picked(tab) == [] and ropes(tab) == []
}

test "a rope is knotted to another in midair, and the knot slides" {
  tab = open_with_line(76)
  choose_level(tab, 2)
  expect picked(tab) == []

  // C is 17 ft left of the new knot and 20 ft above it, which is 26.2 ft away.
  drag(tab, (24.0, 33.0), (98.0, 33.0))
  drag(tab, (11.0, 13.0), (28.0, 33.5))
  expect picked(tab) == ["Rope C–1", "27 ft"]
  click_at(tab, (28.0, 33.0))
  expect picked(tab) == ["Slide knot 1", "4 | 70 ft"]
  tab.click("Slide 1 ft toward A")
  expect picked(tab) == ["Slide knot 1", "3 | 71 ft"]
  expect supply(tab) == "101 ft cut + 19 ft left = 120 ft supply"

  click_at(tab, (60.0, 33.0))
  for _ in 0..3 {
    tab.click("Lengthen by 1 ft")
    tab.click("Shorten C–1")
  }

  cross(tab)
  expect dock(tab)[1] == "Every anchor held, on 101 ft of rope. That earns the star."
}

test "a knot can still be picked after one side of its rope is replaced" {
  tab = player.open_sample(3)
  knot = (58.7, 34.0)
  tab.click("Remove 1–B")
  drag(tab, (100.0, 38.0), knot)
  expect picked(tab) == ["Rope B–1", "42 ft"]
  click_at(tab, knot)
  expect picked(tab) == ["Only ends meet at knot 1", "Adjust its ropes to move it"]
}

type Mending = left_off | retied | reversed

test "however its ropes were tied, a knot that's picked either slides or says why it can't" {
  set_time_limit(120s)
  needle = levels.all[2]
  var plan = needle.rig_of(needle.sample_rig)
  index = each(0, 1)
  rope = needle.sample_rig[index]
  plan.remove(index)
  match each(Mending.left_off, :retied, :reversed) {
    :left_off => {}
    :retied => plan.tie(:at(rope.from), :at(rope.to), rope.feet)
    :reversed => plan.tie(:at(rope.to), :at(rope.from), rope.feet)
  }

  knot = hanging(needle, plan, 1)
  tab = player.open_still(needle, plan)
  click_at(tab, (knot.x, knot.y))
  before = ropes(tab)
  tab.press("-")
  expect picked(tab).first()
    == if ropes(tab) == before { "Only ends meet at knot 1" } else { "Slide knot 1" }
}
