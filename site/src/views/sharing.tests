import test_tabs { BrowserTab, css, open_tab, wait }
import ../player { anchors, cross, dock, lengths, ropes, supply }
import ../rules/custom { Role }
import ../rules/fixtures { largest, rope, tight, won_on_75, won_on_81, won_on_a_knot }
import ../rules/rig { Rope, finish, start }
import ../rules/saved { Saved }
import ../setter {
  awards, brief, choose_mine, file_of, listed, open_saved, open_won, set, starred_at, title,
}

with test_tabs

const not_yet = "Get her across this crossing as it stands, and then you can copy its link."
const needs_76 = "It takes a supply of 76 ft to tie A to B."
const needs_anchor = "It takes a third anchor to tie a knot."

// Presses "Copy link", and returns the address that it copied, without the site.
fn copied_link(tab: BrowserTab) -> Text? {
  tab.set_clipboard("")
  tab.click("Copy link")
  address = try tab.copied()
  if not address.starts_with("http") { return none }
  "/#{try address.cut_text("/#").1}"
}

fn open_as_friend(address: Str) -> BrowserTab {
  tab = open_tab(address, browser: "friend")
  tab.set_frame_rate(4)
  tab
}

test "there's a link only while she has been got across the crossing as it stands" {
  set_time_limit(120s)
  tab = setter.open_new()
  setter.tie_line(tab, 81)
  expect copied_link(tab) is none and tab.is_visible(not_yet)
  cross(tab)
  tab.click("Edit")
  set(tab, "Name", "Mine")
  expect copied_link(tab) == "/#{link.write(won_on_81())}" and not tab.is_visible(not_yet)
  set(tab, "A holds", "170")
  expect copied_link(tab) is none and tab.is_visible(not_yet)
  tab.click("Undo")
  expect copied_link(tab) == "/#{link.write(won_on_81())}"
}

test "a friend gets the crossing once, to play but not to edit" {
  set_time_limit(120s)
  address = copied_link(open_won()) else panic("it has a star")
  tab = open_as_friend(address)
  expect supply(tab) == "0 ft cut + 100 ft left = 100 ft supply" and tab.is_visible("8 mph →")
  expect anchors(tab) == ["A 0 lb – 300 lb", "B 0 lb – 300 lb"]
  expect awards(tab) == ["81 ft or less", "Hint"] and not tab.is_visible("Edit")
  for button in ["Hint", "Show me a rig that works"] { tab.click(button) }
  player.choose_level(tab, 2)
  tab.visit(address)
  for again in [tab, open_as_friend(address)] {
    expect ropes(again) == ["A–B 81 ft slack"] and listed(again) == ["My crossing 1"]
  }

  cross(tab)
  tab.reload()
  expect awards(tab) == starred_at(81) and copied_link(tab) == address
  for button in ["Delete this crossing", "Delete it"] { tab.click(button) }
  tab.reload()
  expect listed(tab) == ["There are none yet."]
}

test "the setter's own link adds a second crossing of that name, and leaves the first alone" {
  set_time_limit(120s)
  tab = open_won()
  tab.click("Edit")
  tab.visit(copied_link(tab) else panic("it has a star"))
  expect tab.is_visible("No rope is cut yet.") and awards(tab) == ["81 ft or less", "Hint"]
  expect listed(tab) == ["My crossing 1", "My crossing 1"]
  setter.tie_line(tab, 77)
  choose_mine(tab, 1)
  expect ropes(tab) == ["A–B 81 ft slack"] and awards(tab) == starred_at(81)
}

test "a link that's refused says why, and what's saved stays as it was" {
  set_time_limit(120s)
  tab = setter.open_new()
  setter.tie_line(tab, 77)
  saved = (tab.stored(:local, "progress"), tab.stored_file(file_of(tab)))
  whole = link.write(won_on_81())
  var weak = won_on_81(), thrifty = won_on_81(), ample = won_on_81()
  weak.layout.anchors[0].limit = 170
  thrifty.star = 80
  ample.layout.supply = 401
  for (text, reason) in [
    ("{whole[..whole.size / 2]}", "It's damaged, or was cut short."),
    ("%ff%", "It's damaged, or was cut short."),
    (link.write(weak), "Its rig doesn't get her across on the star's length."),
    (link.write(thrifty), "Its rig doesn't get her across on the star's length."),
    (link.write(ample), "The supply has to be 50 to 400 ft."),
    (link.write(Shared { ..won_on_81(), name: "   " }), "A name has to have 1 to 30 characters."),
    (link.write(won_on_75()), needs_76),
    (link.write(won_on_a_knot()), needs_anchor),
  ] {
    tab.visit("/#{text}")
    expect tab.is_visible("That link was refused. {reason}") and ropes(tab) == ["A–B 77 ft slack"]
    tab.reload()
    expect listed(tab) == ["My crossing 1"] and tab.count(css(".toast")) == 0
    expect (tab.stored(:local, "progress"), tab.stored_file(file_of(tab))) == saved
  }
}

test "the largest crossing goes through a link" {
  set_time_limit(120s)
  address = "/#{link.write(largest())}"
  tab = open_as_friend(address)
  for button in ["Hint", "Show me a rig that works"] { tab.click(button) }
  expect ropes(tab).size == 70 and anchors(tab).size == 8
  for number, worst in player.worsts(tab) {
    tab.click(player.worst(number + 1))
    expect tab.texts(css("#anchors td:nth-child(2)"))[number] == worst
  }

  expect supply(tab) == "400 ft cut + 0 ft left = 400 ft supply" and copied_link(tab) == address
}

test "a win earns a star and a link only once the supply can tie A to B" {
  set_time_limit(180s)
  tab = setter.open_new()
  setter.tie_line(tab, 75)
  tab.click("Edit")
  for (field, text) in [
    ("A holds", "1000"), ("B holds", "1000"), ("Flag 1 down", "30"), ("Supply, ft", "75"),
  ] {
    set(tab, field, text)
  }

  cross(tab)
  no_star = "Every anchor held, on 75 ft of rope. That earns no star."
  expect dock(tab) == ["She's across!", "{no_star} {needs_76}"] and awards(tab) == []
  expect copied_link(tab) is none and tab.is_visible(needs_76)

  set(tab, "Supply, ft", "76")
  cross(tab)
  expect awards(tab) == starred_at(75)
  friend = open_as_friend(copied_link(tab) else panic("it has a star"))
  setter.tie_line(friend, 75)
  cross(friend)
  expect dock(friend)[1] == "Every anchor held, on 75 ft of rope. That earns the star."

  set(tab, "B down", "32")
  cross(tab)
  expect dock(tab)[1] == "{no_star} It takes a supply of 77 ft to tie A to B." and awards(tab) == []
}

test "a win on a knot earns a star and a link only while there's a third anchor" {
  set_time_limit(180s)
  tab = setter.open_new()
  tab.click("Edit")
  for (field, text) in [("Supply, ft", "200"), ("Flag 1 across", "54"), ("Flag 1 down", "42")] {
    set(tab, field, text)
  }

  setter.add(tab, "flag", 60, 38)
  setter.add(tab, "horn", 60, 10)
  for button in ["Anchor on Horn 1", "Rig"] { tab.click(button) }
  setter.tie_line(tab, 76)
  player.drag(tab, (60.0, 10.0), (60.0, 31.0))
  tab.click("Remove 1–B")
  tab.click("Tie without dragging")
  player.tie_by_form(tab, "anchor B", "knot 1")
  setter.adjust_to(tab, 40)
  for button in ["Remove C–1", "Lengthen A–1", "Lengthen A–1"] { tab.click(button) }
  cross(tab)
  expect awards(tab) == starred_at(80)

  for button in ["Edit", "Remove Horn 1", "Rig"] { tab.click(button) }
  expect lengths(tab) == "A–1 40 ft B–1 40 ft"
  cross(tab)
  no_star = "Every anchor held, on 80 ft of rope. That earns no star."
  expect dock(tab) == ["She's across!", "{no_star} {needs_anchor}"] and awards(tab) == []
  expect copied_link(tab) is none and tab.is_visible(needs_anchor)
  tab.click("Undo")
  expect anchors(tab).size == 3 and awards(tab) == starred_at(80)
}

test "a friend's copy that has lost its star keeps their best, and never promises a link" {
  set_time_limit(120s)
  Shared { name, layout, ropes: cut, .. } = won_on_a_knot()
  tab = open_saved(Saved { name, layout, ropes: cut, star_ropes: cut, role: :friend(81) })
  expect awards(tab) == ["Your best is 81 ft"]
  cross(tab)
  expect dock(tab)[1] == "Every anchor held, on 80 ft of rope."
  expect awards(tab) == ["Your best is 80 ft"]
  tab.click("Take it all down")
  expect copied_link(tab) is none
  expect tab.is_visible("This crossing has lost its star, so it has no link.")
}

test "a saved crossing that a friend couldn't rig keeps its rig, and loses its star" {
  set_time_limit(120s)
  (won, cut, reason) = each(
    (won_on_75(), "A–B 75 ft", needs_76),
    (won_on_a_knot(), "A–1 40 ft B–1 40 ft", needs_anchor),
  )
  role = each(Role.setter, :friend(none))
  tab = open_saved(Saved {
    name: won.name,
    layout: won.layout,
    ropes: won.ropes,
    star_ropes: won.ropes,
    role,
  })

  expect title(tab) == "Mine" and awards(tab) == []
  expect lengths(tab) == cut
  expect copied_link(tab) is none and tab.is_visible(reason)
  if role != :setter { expect brief(tab) == "This one came from a link." }
}

// Friends already hold links in this form, so it mustn't change.
const link_on_81 =
  "eyJuYW1lIjoiTXkgY3Jvc3NpbmcgMSIsImxheW91dCI6eyJzdXBwbHkiOjEwMCwid2luZF9tcGgiOjgsInN0YXJ0"
    + "Ijp7IngiOjIyLCJ5IjozMX0sImZpbmlzaCI6eyJ4Ijo5OCwieSI6MzF9LCJyb2NrcyI6W10sImFuY2hvcnMiOlt7"
    + "InNlYXQiOiJzdGFydCIsImxpbWl0IjozMDB9LHsic2VhdCI6ImZpbmlzaCIsImxpbWl0IjozMDB9XSwiZmxhZ3Mi"
    + "Olt7IngiOjYwLCJ5Ijo0M31dfSwic3RhciI6ODEsInJvcGVzIjpbeyJmcm9tIjp7ImFuY2hvciI6MH0sInRvIjp7"
    + "ImFuY2hvciI6MX0sImZlZXQiOjgxfV19d2d0ace318063f1f6b7f13d7116c17e7"

test "a link is written and read in the form that it has always had" {
  set_time_limit(120s)
  expect copied_link(open_won()) == "/#{link_on_81}"
  tab = open_as_friend("/#{link_on_81}")
  expect title(tab) == "My crossing 1" and awards(tab) == ["81 ft or less", "Hint"]
  expect supply(tab) == "0 ft cut + 100 ft left = 100 ft supply"
}

test "the panel, the hint and the report tell the setter and the friend where they stand" {
  set_time_limit(120s)
  tab = setter.open_new()
  expect brief(tab) == "Get her across it as it stands, and you can share it."
  setter.tie_line(tab, 81)
  cross(tab)
  expect brief(tab) == "It's ready to share. Any edit but renaming will withdraw its star."
  friend = open_as_friend(copied_link(tab) else panic("it has a star"))
  expect brief(friend) == "This one came from a link. It can be won, star and all."
  for (whose, mark) in [(tab, ""), (friend, "from a link")] {
    whose.click("Hint")
    expect whose.is_visible("The setter got her across on 1 rope, with 81 ft cut.")
    for button in ["Let me try", "My crossings"] { whose.click(button) }
    expect whose.texts(css(".shelf small")).join("") == mark
    whose.press("escape")
  }

  setter.tie_line(friend, 83)
  cross(friend)
  expect dock(friend)[1] == "Every anchor held, on 83 ft of rope. 81 ft earns the star."
  expect awards(friend) == ["81 ft or less", "Your best is 83 ft", "Hint"]
}

test "a link with several things wrong gives one reason: its name, a limit, its rig or a snag" {
  set_time_limit(120s)
  knotted: List<Rope> = [rope(start, :knot(1), 40), rope(:knot(1), finish, 35)]
  snagged = Shared { name: "Mine", layout: tight, star: 75, ropes: knotted }
  var weak = won_on_75()
  for edit anchor in weak.layout.anchors { anchor.limit = 300 }
  var ample = copy weak
  ample.layout.supply = 401
  tab = open_tab("/")
  tab.set_frame_rate(4)
  for (shared, reason) in [
    (snagged, needs_76),
    (weak, "Its rig doesn't get her across on the star's length."),
    (ample, "The supply has to be 50 to 400 ft."),
    (Shared { ..ample, name: "   " }, "A name has to have 1 to 30 characters."),
  ] {
    tab.visit("/#{link.write(shared)}")
    expect tab.is_visible("That link was refused. {reason}") and tab.count(css(".toast")) == 1
    tab.reload()
  }
}

test "README.md's way to set and share a crossing works as shown" {
  set_time_limit(120s)
  tab = setter.open_new()
  tab.click("Edit")
  set(tab, "Flag 1 down", "47")
  tab.click("Rig")
  player.drag(tab, player.anchor_a, player.anchor_b)
  for _ in 0..2 { tab.click(css("button", text: "+5")) }
  cross(tab)
  expect title(tab) == "My crossing 1" and awards(tab) == starred_at(86)
  friend = open_as_friend(copied_link(tab) else panic("it has a star"))
  expect ropes(friend) == [] and awards(friend) == ["86 ft or less", "Hint"]
}
