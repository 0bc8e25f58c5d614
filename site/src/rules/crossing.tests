import ./fixtures { ending, gap, high, line }
import ./level { Rock }
import ./vector { xy }

expect attempt(gap(), Rig(100)) is none

// On a line of 100 ft she hangs from A alone for the first 20 ft, and from B for the last 20.
test "the first anchor overloaded is named, though a later one is weaker" {
  expect ending(gap(limits: [149, 20, 0]), line(100))
    == "Anchor A was overloaded | It took 150 lb, and holds 149 lb. "
      + "She stood 1 ft along the rope from anchor A to anchor B."
}

test "an anchor holds exactly its limit" {
  expect ending(Level { ..gap(limits: [150, 150, 0]), par: 100 }, line(100))
    == "She's across! | Every anchor held, on 100 ft of rope. That earns the star."
}

// B holds 94 lb when she's halfway. A foot later she's 31.7 ft across and 40 ft down, so B holds
// 150 * (31.7 / 60) * (49 / 40) = 97 lb.
test "the report says where she stood when the load passed the limit" {
  expect ending(gap(limits: [150, 94, 0]), line(100))
    == "Anchor B was overloaded | It took 97 lb, and holds 94 lb. "
      + "She stood 51 ft along the rope from anchor A to anchor B."
}

// A foot of stretch in 59 is 40,000 / 59 = 678 lb.
test "a rope that's too tight fails before she steps on, at the anchor that's furthest over" {
  expect ending(gap(limits: [600, 500, 0]), line(59))
    == "Anchor B was overloaded | It took 678 lb, and holds 500 lb. She stood at anchor A."
}

test "an anchor that's off her route can be overloaded" {
  var plan = line(100)
  plan.tie(:at(high), :along(0, 50), 45)
  expect ending(gap(limits: [9000, 9000, 100]), plan).starts_with("Anchor C was overloaded")
}

// At the lowest, her feet are 40.15 ft down and her shoulders 35.65.
test "she touches only the flags within an arm's length" {
  flags = [33.0, 33.3, 38.0, 38.3].map(y => xy(30.0, y))
  expect ending(Level { ..gap(), flags }, line(100))
    == "She missed 2 flags | Every anchor held and she reached B, "
      + "but she passed below flag 1 and above flag 4."
}

test "rock stops her" {
  shelf = Rock { outline: [xy(-5.0, 12.5), xy(5.0, 12.5), xy(0.0, 30.0)] }
  expect ending(Level { ..gap(), rocks: [shelf] }, line(100))
    == "She ran into the rock | She stood 13 ft along the rope from anchor A to anchor B. "
      + "Every anchor held."
}

test "so does rock at the height of her shoulders" {
  roof = Rock { outline: [xy(25.0, 37.0), xy(35.0, 37.0), xy(30.0, 20.0)] }
  expect ending(Level { ..gap(), rocks: [roof] }, line(100)).starts_with("She ran into the rock")
}
