import test_tabs { css, open_blank_tab, open_tab, wait }
import ./player { anchors, choose_level, cross, dock, ropes, supply }
import ./setter { awards, choose_mine, file_of, listed, open_new, starred_at, tie_line, title }

with test_tabs

test "a new crossing has no star until she's sent, and then the least rope sets it" {
  set_time_limit(120s)
  tab = open_new()
  expect anchors(tab) == ["A 0 lb – 300 lb", "B 0 lb – 300 lb"] and tab.is_visible("8 mph →")
  expect supply(tab) == "0 ft cut + 100 ft left = 100 ft supply"
  tie_line(tab, 83)
  expect awards(tab) == []
  cross(tab)
  expect awards(tab) == starred_at(83)
  expect dock(tab)[1] == "Every anchor held, on 83 ft of rope. That earns the star."
  for change in ["Shorten A–B", "Lengthen A–B"] {
    for _ in 0..2 { tab.click(change) }
    cross(tab)
    expect awards(tab) == starred_at(81)
  }

  // It isn't one of the eight, and Undo takes back ropes but not wins.
  expect tab.count(css(".levels svg")) == 0 and not tab.is_visible("Next crossing")
  while tab.is_enabled("Undo") { tab.click("Undo") }
  tab.reload()
  expect ropes(tab) == [] and awards(tab) == starred_at(81)
}

test "each crossing keeps its rig, and one is deleted only after a yes" {
  set_time_limit(120s)
  tab = open_new()
  tie_line(tab, 77)
  tab.click("New crossing")
  expect ropes(tab) == [] and tab.is_disabled("Undo")
  tie_line(tab, 81)
  choose_mine(tab, 1)
  for button in ["Delete this crossing", "Keep it"] { tab.click(button) }
  expect ropes(tab) == ["A–B 77 ft slack"] and listed(tab) == ["My crossing 1", "My crossing 2"]
  for button in ["Delete this crossing", "Delete it"] { tab.click(button) }
  expect title(tab) == "First Light" and ropes(tab) == []
  tab.reload()
  choose_mine(tab, 1)
  expect ropes(tab) == ["A–B 81 ft slack"] and listed(tab) == ["My crossing 2"]
  for button in ["Delete this crossing", "Delete it"] { tab.click(button) }
  expect listed(tab) == ["There are none yet."]
}

// The page wrote this before it had "My crossings".
const old_save = `{"open":"Gale","ropes":{`
  + `"First Light":[{"from":{"anchor":0},"to":{"anchor":1},"feet":81}],`
  + `"Gale":[{"from":{"anchor":0},"to":{"anchor":1},"feet":90}]},"best":{"First Light":81}}`

test "an old save opens, and a crossing that's spoiled costs nothing else" {
  set_time_limit(120s)
  tab = open_blank_tab()
  tab.store(:local, "progress", old_save)
  tab.visit("/")
  tab.set_frame_rate(4)
  expect title(tab) == "Gale" and ropes(tab) == ["A–B 90 ft slack"]
  tab.click("New crossing")
  file = file_of(tab)
  tab.click("New crossing")
  tie_line(tab, 77)
  text = tab.stored_file(file)?.text() else panic("it was saved")
  spoiled = each(
    text[..40],
    text.replace(`"supply":100`, `"supply":-1`),
    text.replace("My crossing 1", "   "),
  )
  tab.store_file(file, spoiled.bytes)
  tab.reload()
  expect listed(tab) == ["My crossing 2", "1 crossing couldn't be read."]
  expect ropes(tab) == ["A–B 77 ft slack"] and tab.count(css(".levels .starred")) == 1
  choose_level(tab, 5)
  expect ropes(tab) == ["A–B 90 ft slack"]
}

test "two tabs share a crossing's rig and wins, and both leave it when it's deleted" {
  set_time_limit(120s)
  first = open_new()
  second = open_tab("/")
  second.set_frame_rate(4)
  tie_line(first, 82)
  wait(1s)
  cross(second)
  wait(1s)
  expect awards(first) == starred_at(82)
  second.click("Send her across")
  first.click("Undo")
  wait(1s)
  expect ropes(second) == ["A–B 81 ft slack"] and second.is_visible("Send her across")
  expect awards(second) == starred_at(82)

  // The question outlives its crossing, and mustn't be answered for First Light.
  for button in ["Hint", "Show me a rig that works"] { second.click(button) }
  for button in ["Delete this crossing", "Delete it"] { first.click(button) }
  wait(1s)
  second.click("Replace it")
  expect title(second) == "First Light" and ropes(second) == []
}

test "a crossing that can't be saved stays in the page" {
  tab = open_new()
  tab.set_storage_full(true)
  tie_line(tab, 77)
  choose_level(tab, 2)
  choose_mine(tab, 1)
  expect ropes(tab) == ["A–B 77 ft slack"] and tab.screen().contains("saved")
}
