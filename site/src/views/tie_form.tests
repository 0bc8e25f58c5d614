import test_tabs { BrowserTab, css, open_tab }
import ../player { choose_level }

with test_tabs

fn tie_by_form(tab: BrowserTab, from: Str, to: Str) {
  tab.type("From", from)
  tab.type("To", to)
  tab.click("Tie")
}

// The line leaves 46 ft of rope, and its middle is 54 ft from C.
test "Rotten Ledge's hint can be followed without dragging" {
  tab = open_tab("/")
  choose_level(tab, 2)
  tab.click("Tie without dragging")
  tie_by_form(tab, "anchor A", "anchor B")
  tie_by_form(tab, "anchor C", "4 ft along A–B")
  expect tab.texts(css("#ropes b, #ropes .stepper"))
    == ["A–1", "4 ft", "1–B", "70 ft", "C–1", "27 ft"]
}
