import ./fixtures { crossed_on, horns, horns_ropes, rope, send, won_on_81 }
import ./layout { at }
import ./level { Level }
import ./rig { finish, start }
import ./saved { Saved }

test "there's nothing to share until she's across" { expect Shared.of(crossed_on([76])) is none }

test "the friend plays the setter's level, with an empty rig and no best" {
  name = each("x", `"<é>" \ #?%&`, "🏔".repeat(30))
  sent = Saved {
    name,
    layout: horns,
    ropes: horns_ropes,
    star_ropes: horns_ropes,
    role: :setter,
  }.restore()

  got = open(write(Shared.of(sent) else panic("it has a star")))
  expect got.level() == Level { ..sent.level(), brief: got.level().brief }
  expect got.level().par == 142 and got.plan.left == 160 and got.best() is none
}

test "a friend can't edit a crossing from a link, and their wins set only their best" {
  link = write(Shared.of(crossed_on([83])) else panic("it has a star"))
  var got = open(link)
  expect got.rename("Ours") fails Flaw.locked
  expect got.apply(:wind(0)) fails Flaw.locked
  for feet in [80, 82, 81, 83] { send(edit got, [rope(start, finish, feet)]) }
  expect got.best() == 81 and got.level().par == 83 and Shared.of(got).map(write) == link
  expect Saved.of(got).restore() == got
}

test "a link is refused wherever it's cut off, and whichever character is changed" {
  link = write(won_on_81())
  for index in 0..link.size {
    other = if link[index] == 'a' { "b" } else { "a" }
    expect open(link[..index]) fails Flaw.damaged
    expect open(link[..index] + other + link[index + 1..]) fails Flaw.damaged
  }
}

fn expect_refused(reason: Flaw, alter: fn(edit Shared)) {
  var shared = won_on_81()
  alter(edit shared)
  expect open(write(shared)) fails Flaw(found) and found == reason
}

test "a well-formed link is refused if it breaks a limit, or can't be won on its star's length" {
  expect_refused(:unwon, it => it.layout.anchors[0].limit = 170)
  for feet in [80, 82, 0] { expect_refused(:unwon, it => it.star = feet) }
  expect_refused(:supply, it => it.layout.supply = 401)
  expect_refused(:unwon, it => it.layout.supply = 80)
  expect_refused(:unwon, it => it.layout.flags.push(at(40, 20)))
  expect_refused(:flag_count, it => it.layout.flags = [])
  expect_refused(:loose_anchor, it => it.layout.anchors = [])
  expect_refused(:name, it => it.name = "x".repeat(31))
  expect_refused(:unwon, it => (it.star, it.ropes) = (0, []))
  expect_refused(:unwon, it => it.ropes.push(rope(:knot(1), :knot(2), 1)))
  expect_refused(:unwon, it => it.ropes.push(rope(start, :anchor(255), Int.max_value())))
}

test "a name is refused as blank just if the editor would refuse it" {
  expect_refused(:name, it => it.name = each("", "   ", "\t\n", "\u{a0}\u{3000}", "\u{feff}"))
  name = each(" x ", "\u{200b}")
  expect open(write(Shared { ..won_on_81(), name })).name == name
}

test "numbers in a link are whole" {
  contents = json.encode(won_on_81())
  expect open(seal(contents)) succeeds
  expect open(seal(contents.replace(each(":22", ":81", ":300"), ":81.5"))) fails Flaw.damaged
}
