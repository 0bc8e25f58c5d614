import test_tabs { BrowserTab, css, wait }
import ../player { anchors, choose_level, cross, dock, lengths, ropes, supply }
import ../setter {
  add, awards, choose_mine, file_of, open_new, open_won, place, set, starred_at, tie_line, title,
}

with test_tabs

test "an edit withdraws the star and Undo brings it back, while a new name changes nothing else" {
  set_time_limit(120s)
  tab = open_won()
  for _ in 0..2 { tab.click("Lengthen A–B") }
  tab.click("Edit")
  set(tab, "Name", " First Light ")
  expect tab.value("Name") == "First Light" and awards(tab) == starred_at(81)
  set(tab, "A holds", "170")
  expect awards(tab) == []
  cross(tab)
  expect dock(tab) == [
    "Anchor A was overloaded",
    "It took 171 lb, and holds 170 lb. She stood 18 ft along the rope from anchor A to anchor B. "
      + "At worst it would take 186 lb, 31 ft along the rope from anchor A to anchor B.",
  ]
  tab.click("Undo")
  expect tab.value("A holds") == "300" and awards(tab) == starred_at(81)
  set(tab, "B across", "104")
  cross(tab)
  expect dock(tab)[1].starts_with("It took 306 lb, and holds 300 lb. She stood 15 ft along")
  tab.click("Rig")
  expect lengths(tab) == "A–B 83 ft"
  choose_level(tab, 1)
  expect ropes(tab) == [] and awards(tab) == ["81 ft or less", "Hint"]
}

test "a refused edit says why, and changes nothing" {
  set_time_limit(120s)
  tab = open_new()
  tie_line(tab, 83)
  tab.click("Edit")
  set(tab, "Supply, ft", "83")
  expect supply(tab) == "83 ft cut + 0 ft left = 83 ft supply"
  add(tab, "flag", 40, 20)
  cross(tab)
  saved = tab.stored_file(file_of(tab))
  for (field, text, reason) in [
    ("Supply, ft", "82", "The supply can't be less than what's cut."),
    ("A across", "40", "Every flag has to be right of A and left of B."),
    ("Wind, mph →", "51", "The wind can be up to 50 mph either way."),
    ("Name", "  ", "A name has to have 1 to 30 characters."),
    ("B holds", "170.5", "B holds: "),
  ] {
    before = tab.value(field)
    tab.type(field, text)
    tab.press("tab")
    expect tab.screen().contains(reason) and tab.value(field) == before
  }

  wait(10s)
  add(tab, "flag", 98, 40)
  expect tab.is_visible("Every flag has to be right of A and left of B.")
  add(tab, "flag", 60, 71)
  expect tab.is_visible("Tips and flags have to be at least 5 ft inside the picture.")
  expect place(tab, "Flag 1") == "(40, 20)" and dock(tab)[1].ends_with("passed below flag 1.")
  expect tab.stored_file(file_of(tab)) == saved
}

test "a button's edit that's refused says why, keeps the star and is no step for Undo" {
  set_time_limit(120s)
  tab = open_won()
  for button in ["Edit", "Remove Flag 1"] { tab.click(button) }
  expect tab.is_visible("A crossing has to have one to six flags.")
  expect awards(tab) == starred_at(81)
  add(tab, "horn", 22, 27)
  expect awards(tab) == [] and tab.is_visible("Horn 1")
  tab.click("Anchor on Horn 1")
  expect tab.is_visible("Anchors have to be at least 5 ft apart.")
  tab.click("Undo")
  expect awards(tab) == starred_at(81) and not tab.is_visible("Horn 1")
}

test "removing a horn takes its rope and moves D up a letter, and one Undo brings it all back" {
  set_time_limit(180s)
  tab = open_new()
  tab.click("Edit")
  set(tab, "Supply, ft", "160")
  for (kind, x, y) in [
    ("flag", 41, 39), ("flag", 79, 39), ("spire", 60, 44), ("horn", 45, 10), ("horn", 75, 10),
  ] {
    add(tab, kind, x, y)
  }

  for button in ["Remove Flag 2", "Anchor on Horn 2", "Anchor on Horn 3"] { tab.click(button) }
  set(tab, "D holds", "250")
  tab.click("Rig")
  tie_line(tab, 92)
  tab.click("Tie without dragging")
  for (from, to) in [("anchor C", "46 ft along A–B"), ("anchor D", "knot 1")] {
    player.tie_by_form(tab, from, to)
    setter.adjust_to(tab, if from == "anchor C" { 24 } else { 26 })
  }

  cross(tab)
  expect awards(tab) == starred_at(142)
  for button in ["Edit", "Remove Horn 2"] { tab.click(button) }
  expect place(tab, "C") == "(75, 10)" and tab.value("C holds") == "250" and awards(tab) == []
  tab.click("Rig")
  expect lengths(tab) == "A–1 46 ft 1–B 46 ft C–1 26 ft"
  expect supply(tab) == "118 ft cut + 42 ft left = 160 ft supply"
  tab.click("Undo")
  for _ in 0..2 {
    tab.click("Rig")
    expect lengths(tab) == "A–1 46 ft 1–B 46 ft C–1 24 ft D–1 26 ft"
    tab.click("Edit")
    expect place(tab, "Horn 2") == "(45, 10)" and awards(tab) == starred_at(142)
    tab.reload()
  }
}

test "Undo and Redo go through edits and rigging in order, and each layout has its own star" {
  set_time_limit(120s)
  tab = open_won()
  tab.click("Edit")
  set(tab, "Wind, mph →", "-3")
  for button in ["Rig", "Lengthen A–B"] { tab.click(button) }
  cross(tab)
  for (button, feet, wind, star) in [
    ("Undo", 81, "3 mph ←", 82), ("Undo", 81, "8 mph →", 81), ("Undo", 76, "8 mph →", 81),
    ("Redo", 81, "8 mph →", 81), ("Redo", 81, "3 mph ←", 82), ("Redo", 82, "3 mph ←", 82),
  ] {
    tab.click(button)
    expect ropes(tab) == ["A–B {feet} ft slack"] and tab.is_visible(wind)
    expect awards(tab) == starred_at(star)
  }
}

test "an edit calls her back, so that a walk which began before it wins nothing" {
  set_time_limit(120s)
  tab = open_new()
  tie_line(tab, 81)
  for button in ["Edit", "Send her across"] { tab.click(button) }
  set(tab, "A holds", "301")
  wait(8s)
  expect awards(tab) == [] and tab.is_visible("0 of 81 ft")
}

test "a flag keeps the focus as the keys move it past another" {
  tab = open_new()
  tab.click("Edit")
  add(tab, "flag", 59, 20)
  tab.focus("Flag 1 across")
  for _ in 0..3 { tab.press("up") }
  expect place(tab, "Flag 1") == "(60, 43)" and place(tab, "Flag 2") == "(62, 20)"
  for _ in 0..4 { tab.press("down") }
  expect place(tab, "Flag 1") == "(58, 20)" and place(tab, "Flag 2") == "(60, 43)"
}

test "the editor fits a phone, with the longest name" {
  tab = open_new()
  tab.click("Edit")
  set(tab, "Name", "W".repeat(30))
  add(tab, "spire", 115, 70)
  tab.click("Anchor on Spire 1")
  tab.resize(each(360, 897), 740)
  expect not tab.overflows_horizontally(css("html, aside, .places, .levels"))
}

test "the editor survives random use" {
  set_time_limit(180s)
  tab = open_won()
  tab.click("Edit")
  add(tab, "horn", 45, 10)
  tab.click("Anchor on Horn 1")
  tab.run_random_steps(60)
}

test "the editor stays put as the star is withdrawn" {
  set_time_limit(120s)
  tab = open_won()
  tab.click("Edit")
  button = tab.bounding_box("Add")
  set(tab, "Supply, ft", "120")
  expect awards(tab) == [] and tab.bounding_box("Add") == button
}

test "Ctrl+Z in a field takes back the edit that was made there, and brings back the star" {
  set_time_limit(120s)
  tab = open_won()
  tab.click("Edit")
  set(tab, "A holds", "400")
  for key in ["ctrl+z", "tab"] {
    tab.press(key)
    expect tab.value("A holds") == "300" and awards(tab) == starred_at(81)
  }

  tab.click("Copy link")
  expect tab.is_visible("The link is copied.")
  tab.click("Redo")
  expect tab.value("A holds") == "400"
  tab.click("Undo")
  tab.focus("A holds")
  for (key, pounds) in [("up", "301"), ("ctrl+z", "300"), ("ctrl+shift+z", "301")] {
    tab.press(key)
    expect tab.value("A holds") == pounds
    expect awards(tab) == if pounds == "300" { starred_at(81) } else { [] }
  }
}

test "Ctrl+Z takes back a new flag or name, but only the typing in a field that's half typed" {
  set_time_limit(120s)
  tab = open_won()
  tab.click("Edit")
  add(tab, "flag", 50, 35)
  expect tab.is_visible("Flag 2")
  tab.press("ctrl+z")
  expect not tab.is_visible("Flag 2") and awards(tab) == starred_at(81)
  set(tab, "Name", "Mine")
  tab.press("ctrl+z")
  expect title(tab) == "My crossing 1" and tab.value("Name") == "My crossing 1"
  tab.type("A holds", "400")
  tab.press("ctrl+z")
  tab.click("Rig")
  expect lengths(tab) == "A–B 81 ft" and awards(tab) == starred_at(81)
}

// A field of each kind that the editor has, with an entry for it. "Down" adds a flag.
const entries = [
  ("Name", "Mine"), ("Supply, ft", "120"), ("Wind, mph →", "-3"), ("Across", "70"), ("Down", "20"),
  ("B holds", "250"), ("A across", "25"), ("Horn 1 down", "12"), ("Flag 1 down", "50"),
]

// What's saved of the crossing, and what the fields that show it hold.
fn state(tab: BrowserTab) -> List<Text> {
  saved = tab.stored_file(file_of(tab))?.text() else panic("it was saved")
  shown = entries.filter(((field, _)) => field != "Across" and field != "Down")
  [saved] + shown.map(((field, _)) => tab.value(field))
}

fn open_with_horn() -> BrowserTab {
  tab = open_new()
  tab.click("Edit")
  add(tab, "horn", 45, 10)
  tab.type("New", "flag")
  tab
}

test "in every kind of field, the keys for Undo and Redo do just what the buttons do" {
  set_time_limit(180s)
  tab = open_with_horn()
  before = state(tab)
  for (field, text) in entries {
    set(tab, field, text)
    after = state(tab)
    expect after != before
    for (key, expected) in [
      ("ctrl+z", before),
      ("ctrl+shift+z", after),
      ("ctrl+shift+z", after),
      ("ctrl+z", before),
      ("tab", before),
    ] {
      tab.press(key)
      expect state(tab) == expected
    }

    tab.click("Redo")
    expect state(tab) == after
    tab.click("Undo")
    expect state(tab) == before
  }
}

test "in a half-typed field, Undo's key only drops the typing, and Redo's does nothing" {
  set_time_limit(180s)
  tab = open_with_horn()
  earlier = state(tab)
  set(tab, "Supply, ft", "110")
  before = state(tab)
  set(tab, "Name", "Later")
  tab.click("Undo")
  for (field, text) in entries[..] + [("B holds", ""), ("Down", "-")] {
    entered = tab.value(field)
    tab.type(field, text)
    typed = state(tab)
    tab.press("ctrl+shift+z")
    expect state(tab) == typed and typed[0] == before[0]
    tab.press("ctrl+z")
    expect state(tab) == before and tab.value(field) == entered

    // With the typing gone, the keys are the buttons again.
    for (key, expected) in [("ctrl+z", earlier), ("ctrl+shift+z", before), ("tab", before)] {
      tab.press(key)
      expect state(tab) == expected
    }
  }

  tab.click("Add")
  expect place(tab, "Flag 1") == "(45, 10)"
}

test "a number that's entered with a leading zero isn't half typed" {
  set_time_limit(120s)
  tab = open_with_horn()
  before = state(tab)
  set(tab, each("Wind, mph →", "Down"), "025")
  expect state(tab) != before
  tab.press("ctrl+z")
  expect state(tab) == before
}

test "a new part is half typed until it's added, and its menu takes Undo's key just once" {
  set_time_limit(120s)
  tab = open_with_horn()
  before = state(tab)
  tab.type("Across", "70")
  tab.press_in("Down", "ctrl+z")
  expect state(tab) == before and tab.value("Across") == "45"
  tab.click("Add")
  tab.press_in("New", "ctrl+z")
  expect state(tab) == before
}

test "typing that's dropped leaves no mark on its field, and doesn't spoil the next entry" {
  set_time_limit(120s)
  tab = open_with_horn()
  set(tab, "A holds", "400")
  entered = state(tab)
  tab.type("A holds", each("500", "170.5"))
  tab.press("ctrl+z")
  expect tab.count(css("input:invalid")) == 0 and tab.is_focused("A holds")
  tab.press("ctrl+z")
  set(tab, "A holds", "400")
  expect state(tab) == entered and tab.count(css(".toast, [role=alert]:not(:empty)")) == 0
}

test "Undo's key drops a new part's place from both its fields, and leaves the focus where it was" {
  set_time_limit(120s)
  tab = open_with_horn()
  before = state(tab)
  for (across, down, focused) in [
    ("70", "20", "Across"), ("", "20", "Down"), ("45.0", "10", "Down"), ("70", "-", "Down"),
    ("70", "1.5", "Down"),
  ] {
    tab.type("Across", across)
    tab.type("Down", down)
    tab.press_in(focused, "ctrl+z")
    expect (tab.value("Across"), tab.value("Down")) == ("45", "10")
    expect state(tab) == before and tab.is_focused(focused)
    expect tab.count(css("input:invalid, .toast, [role=alert]:not(:empty)")) == 0
  }

  tab.click("Add")
  expect place(tab, "Flag 1") == "(45, 10)"
}
