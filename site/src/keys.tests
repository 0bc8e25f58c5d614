import test_tabs { css, open_tab }
import ./player {
  anchor_a, anchor_b, choose_level, click_at, lengths, open_with_line, picked, point, ropes, supply,
}

with test_tabs

test "keys adjust the rope, and undo and redo go through every change" {
  tab = open_with_line(78)

  // `press` would take "+" for the join between two keys.
  for key in ["+", "=", "-"] {
    tab.key_down(key)
    tab.key_up(key)
  }

  expect ropes(tab) == ["A–B 79 ft slack"]
  tab.click("Take it all down")
  expect supply(tab) == "0 ft cut + 100 ft left = 100 ft supply"
  tab.press("ctrl+z")
  tab.click("Undo")
  expect ropes(tab) == ["A–B 80 ft slack"]
  tab.click("Redo")
  expect supply(tab) == "79 ft cut + 21 ft left = 100 ft supply"
}

test "undo leaves nothing selected, and never brings a rig to another level" {
  tab = open_with_line(76)
  for key in ["ctrl+z", "+", "delete", "w"] { tab.press(key) }
  expect ropes(tab) == [] and tab.is_enabled("Redo")
  choose_level(tab, 2)
  expect tab.is_disabled("Undo") and tab.is_disabled("Redo")
}

test "escape drops the rope that's being drawn" {
  tab = open_tab("/")
  point(tab, anchor_a)
  tab.pointer_down()
  point(tab, anchor_b)
  tab.press("escape")
  tab.pointer_up()
  expect ropes(tab) == []
}

test "a web can be tied without dragging" {
  tab = open_tab("/")
  choose_level(tab, 3)
  tab.click("Tie without dragging")
  tab.click("Tie")
  player.tie_by_form(tab, "anchor C", "40 ft along A–B")
  expect lengths(tab) == "A–1 40 ft 1–B 40 ft C–1 29 ft"
  expect tab.is_disabled("Tie")
}

test "keys do nothing behind the help" {
  tab = open_with_line(78)
  tab.click("How to play")
  tab.press("delete")
  tab.click("Got it")
  expect ropes(tab) == ["A–B 78 ft slack"]
}

test "holding W sends her across" {
  tab = open_with_line(78)
  tab.key_down("w")
  tab.key_repeat("w")
  tab.key_up("w")
  expect tab.is_visible("Stop")
}

// The keys of a shortcut, by the names that a tab knows.
fn keys_for(command: Command<Action>) -> List<Text> {
  command.keys.split('+').list().map(key => key.replace("mod", "ctrl").replace("plus", "+"))
}

test "no shortcut that's held down takes back what it has just done" {
  set_time_limit(120s)
  tab = open_with_line(78)
  figures = css(".dock, .go, #ropes")
  for command in commands + aliases {
    held = keys_for(command)
    for key in held { tab.key_down(key) }
    var states: List<List<Text>> = [tab.texts(figures)]
    for _ in 0..2 {
      tab.key_repeat(held[held.size - 1])
      states.push(tab.texts(figures))
    }

    for key in reverse held { tab.key_up(key) }
    expect states[0] == states[1] or states[0] != states[2]
  }
}

test "Delete and Backspace remove a picked rope but not a picked knot, which + slides" {
  set_time_limit(120s)
  tab = player.open_sample(3)
  click_at(tab, (58.7, 34.0))
  for key in ["delete", "backspace"] {
    tab.press(key)
    expect lengths(tab) == "A–1 44 ft 1–B 49 ft C–1 25 ft"
    expect picked(tab) == ["Slide knot 1", "44 | 49 ft"]
  }

  tab.key_down("+")
  tab.key_up("+")
  expect picked(tab) == ["Slide knot 1", "45 | 48 ft"]
  click_at(tab, (59.4, 21.0))
  expect picked(tab) == ["Rope C–1", "25 ft"]
  tab.press("backspace")
  expect lengths(tab) == "A–B 93 ft" and supply(tab) == "93 ft cut + 42 ft left = 135 ft supply"
  tab.press("ctrl+z")
  expect lengths(tab) == "A–1 45 ft 1–B 48 ft C–1 25 ft" and picked(tab) == []
}
