import test_tabs { css, wait }
import ../player { choose_level, cross, dock, open_sample, ropes, supply }

with test_tabs

test "the hint's rig gets her across, and on to the next level" {
  tab = open_sample(3)
  expect tab.texts(css(".facts span")) == ["150 lb", "12 mph ←", "115 ft or less"]
  expect supply(tab) == "118 ft cut + 17 ft left = 135 ft supply"
  cross(tab)
  expect dock(tab)
    == ["She's across!", "Every anchor held, on 118 ft of rope. 115 ft earns the star."]
  tab.click("Next crossing")
  expect tab.texts(css("h2")) == ["Hold-Down"] and ropes(tab) == []
}

test "leaving a level ends the walk" {
  tab = open_sample(8)
  tab.click("Send her across")
  wait(1s)
  choose_level(tab, 1)
  wait(1s)
  expect tab.is_disabled("Send her across") and tab.is_visible("0 of 0 ft")
}

test "asking to see the hint's rig doesn't cost the player their own" {
  tab = player.open_with_line(81)
  tab.click("Hint")
  tab.click("Show me a rig that works")
  tab.reload()
  expect ropes(tab) == ["A–B 81 ft slack"]
}

test "the hint's rig takes its place only if they agree, and can be undone" {
  tab = player.open_with_line(77)
  for (answer, feet) in [("Keep mine", 77), ("Replace it", 83)] {
    for button in ["Hint", "Show me a rig that works", answer] { tab.click(button) }
    expect ropes(tab) == ["A–B {feet} ft slack"] and tab.is_focused("Hint")
  }

  // There's nothing to ask while the rig is already the hint's.
  for button in ["Hint", "Show me a rig that works", "Undo"] { tab.click(button) }
  expect ropes(tab) == ["A–B 77 ft slack"]
}
