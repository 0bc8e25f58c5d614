import test_tabs { css, open_blank_tab, open_tab, wait }
import ./player { choose_level, cross, open_sample, open_with_line, ropes, supply }
import ./setter

with test_tabs

test "each level keeps its rig, through a reload" {
  tab = open_with_line(78)
  choose_level(tab, 2)
  tab.reload()
  expect tab.texts(css("h2")) == ["Rotten Ledge"] and ropes(tab) == []
  choose_level(tab, 1)
  expect ropes(tab) == ["A–B 78 ft slack"]
}

test "only a finished win counts, and the least rope is kept" {
  set_time_limit(120s)
  tab = open_with_line(80)
  cross(tab)
  expect tab.count(css(".crossed, .starred")) == 0
  for _ in 0..2 { tab.click("Lengthen A–B") }
  cross(tab)
  expect tab.is_visible("Your best is 82 ft") and tab.count(css(".starred")) == 0
  for change in ["Shorten A–B", "Lengthen A–B"] {
    tab.click(change)
    cross(tab)
    expect tab.is_visible("Your best is 81 ft") and tab.count(css(".starred")) == 1
  }
}

test "the last level ends with a count of stars" {
  tab = open_sample(8)
  tab.click("Shorten A–1")
  cross(tab)
  expect tab.is_visible("That's the last peak. You have 1 of 8 stars.")
}

test "two tabs work on one rig, and a change in one stops the walk in the other" {
  first = open_with_line(82)
  second = open_tab("/")
  second.set_frame_rate(4)
  first.click("Send her across")
  second.click("Shorten A–B")
  wait(1s)
  expect ropes(first) == ["A–B 81 ft slack"] and first.is_disabled("Undo")
  expect first.is_visible("Send her across")
}

test "a saved rig can't bring in more rope than the supply" {
  tab = open_blank_tab()
  feet = each(100, 101)
  var forged = Progress {}
  forged.ropes["First Light"] = [Rope { from: rig.start, to: rig.finish, feet }]
  tab.store(:local, "progress", json.encode(forged))
  tab.visit("/")
  expect supply(tab)
    .starts_with(if feet == 100 { "100 ft cut + 0 ft" } else { "0 ft cut + 100 ft" })
}

test "every kind of change is saved whole, down to an empty rig" {
  set_time_limit(120s)
  first = open_sample(3)
  second = open_tab("/")
  second.set_frame_rate(4)
  player.click_at(first, (58.7, 34.0))
  for change in [
    "Slide 1 ft toward A",
    "Lengthen C–1",
    "Take it all down",
    "Undo",
    "Remove 1–B",
    "Undo",
    "Redo",
  ] {
    before = ropes(first)
    first.click(change)
    wait(1s)
    expect ropes(first) != before and ropes(second) == ropes(first)
  }

  first.reload()
  expect ropes(first) == ["A–1 43 ft slack", "C–1 26 ft 2 lb"]
}

test "work on another level, in another tab, leaves the walk and Undo alone" {
  first = open_with_line(78)
  first.click("Send her across")
  _ = open_sample(2)
  wait(1s)
  expect first.is_visible("Stop") and first.is_enabled("Undo")
}

const spoiled_save = `{"open":"Gale","ropes":{`
  + `"Gale":[{"from":{"anchor":0},"to":{"anchor":1},"feet":0}]},"best":{"First Light":81}}`

test "one unreadable value resets the eight levels with no notice, and the old text is set aside" {
  tab = open_blank_tab()
  tab.store(:local, "progress", spoiled_save)
  tab.visit("/")
  tab.set_frame_rate(4)
  expect setter.title(tab) == "First Light" and setter.awards(tab) == ["81 ft or less", "Hint"]
  expect tab.count(css(".toast, [role=alert]:not(:empty)")) == 0
  player.drag(tab, player.anchor_a, player.anchor_b)
  expect tab.stored(:local, "progress.unread") == spoiled_save
}
