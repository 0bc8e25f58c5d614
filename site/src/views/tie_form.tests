import test_tabs { css, open_tab }
import ../player { choose_level, lengths, tie_by_form }
import ../rules/levels

with test_tabs

// The line leaves 46 ft of rope, and its middle is 54 ft from C.
test "Rotten Ledge's hint can be followed without dragging" {
  tab = open_tab("/")
  choose_level(tab, 2)
  tab.click("Tie without dragging")
  tie_by_form(tab, "anchor A", "anchor B")
  tie_by_form(tab, "anchor C", "4 ft along A–B")
  expect lengths(tab) == "A–1 4 ft 1–B 70 ft C–1 27 ft"
}

test "the form offers every place that a drag can take hold of, wherever she stands" {
  set_time_limit(120s)
  index = each(0..levels.all.size)
  level = levels.all[index]
  var places = List.filled_by(level.anchors.size, i => "anchor {"ABCDEF"[i..=i]}")
  for knot in level.rig_of(level.sample_rig).knots() { places.push("knot {knot.label()}") }
  for rope in level.sample_rig {
    for feet in 1..rope.feet { places.push("{feet} ft along {rope.label()}") }
  }

  tab = player.open_sample(index + 1)
  tab.click("Tie without dragging")
  tab.type("Try her weight", "{index * 13}")
  for end in ["From", "To"] { expect tab.texts(css("[aria-label={end}] option")) == places }
}
