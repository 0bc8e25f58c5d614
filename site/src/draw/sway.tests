import ../rules/fixtures { gap, line }

test "a web swings past its new shape, and then rests exactly there" {
  [high, low] = [70, 80].map(feet => web.hang(gap(), line(feet), stance: web.Stance {
    rope: 0,
    feet: 35.0,
  })) else panic("there are two")

  var sway = Sway(high)
  expect sway.follow(low, 5.0).walker == high.walker
  expect sway.follow(low, 5.2).walker.y > low.walker.y
  expect sway.follow(low, 6.1) == low
}
