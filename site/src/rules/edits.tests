import random
import ./fixtures { cut_list, ending, horns, horns_ropes, rope }
import ./layout { at, first_light }
import ./rig { Hold, Point, Rope, finish, start }
import ./statics { expect_balance_throughout }

fn plain_rig() -> Rig { first_light.level().rig_of([rope(start, finish, 83)]) }
fn horns_rig() -> Rig { horns.level().rig_of(horns_ropes) }

test "the supply can come down to what's cut, and no further" {
  expect apply(first_light, plain_rig(), :supply(82)) fails Flaw.below_cut
  (_, plan) = apply(first_light, plain_rig(), :supply(83))
  expect (plan.used(), plan.left, plan.supply) == (83, 0, 83)
}

test "a flag that's added on the left is flag 1, and A can't be moved up to it" {
  (flagged, plan) = apply(first_light, plain_rig(), :add_flag(at(40, 20)))
  expect ending(flagged.level(), plan).ends_with("she passed below flag 1.")
  expect apply(flagged, plan, :move(:seat(:start), at(40, 31))) fails Flaw.stray_flag
  expect apply(flagged, plan, :add_flag(at(98, 40))) fails Flaw.stray_flag
  expect apply(flagged, plan, :add_flag(at(60, 71))) fails Flaw.near_edge
  expect apply(flagged, plan, :wind(51)) fails Flaw.wind
}

test "a rope keeps its length when its anchor moves" {
  (wider, plan) = apply(first_light, plain_rig(), :move(:seat(:finish), at(104, 31)))
  expect cut_list(plan) == ["A–B 83"]
  expect ending(wider.level(), plan)
    == "Anchor A was overloaded | It took 306 lb, and holds 300 lb. "
      + "She stood 15 ft along the rope from anchor A to anchor B. "
      + "At worst it would take 369 lb, 38 ft along the rope from anchor A to anchor B."
}

test "when an anchor or its rock goes, the next one takes its letter and keeps its rope" {
  (fewer, plan) = apply(horns, horns_rig(), each(Edit.remove_rock(1), :remove_anchor(1)))
  expect fewer.level().anchors[2..] == horns.level().anchors[3..]
  expect cut_list(plan) == ["A–1 46", "1–B 46", "C–1 26"] and plan.left == 42
  expect ending(fewer.level(), plan).ends_with("she passed below flag 2.")

  // With the last rope that it holds gone, the knot comes out.
  expect cut_list(apply(fewer, plan, :remove_rock(fewer.rocks.size - 1)).1) == ["A–B 92"]
}

test "an anchor on an earlier rock still takes the next letter" {
  (more, plan) = apply(horns, horns_rig(), :add_anchor(0))
  expect more.level().anchors[..4] == horns.level().anchors and plan == horns_rig()
  expect more.level().anchors[4].position == at(60, 44).vector()
  expect apply(more, plan, :add_anchor(0)) fails Flaw.close_anchors
}

// Any edit that the page could ask for. Its numbers may be a little out of range.
fn random_edit(edit dice: random.Rng, layout: Layout) -> Edit {
  place = at(dice.below(120), dice.below(75))
  (flag, rock) = (dice.below(layout.flags.size), dice.below(max(layout.rocks.size, 1)))
  match dice.below(if layout.rocks.is_empty() { 10 } else { 16 }) {
    0 => :supply(40 + dice.below(380))
    1 => :wind(dice.below(110) - 55)
    2 => :limit(dice.below(layout.anchors.size), dice.below(1100))
    3 => :move(:seat(:start), at(10 + dice.below(35), place.y))
    4 => :move(:seat(:finish), at(75 + dice.below(35), place.y))
    5 => :move(:flag(flag), place)
    6 => :add_flag(place)
    7 => :remove_flag(flag)
    8 => :add_rock(Crag { shape: :spire, tip: place })
    9 => :add_rock(Crag { shape: :horn, tip: place })
    10 => :move(:seat(:rock(rock)), place)
    11 => :remove_rock(rock)
    12 => :remove_anchor(rock)
    else => :add_anchor(rock)
  }
}

// Tries to tie a rope between two of the anchors, knots and ropes.
fn random_tie(edit dice: random.Rng, layout: Layout, edit plan: Rig) {
  points = List.filled_by(layout.anchors.size, i => Point.anchor(u8(i))) + plan.knots()
  holds = points.map(point => Hold.at(point))
    + List.filled_by(plan.ropes.size, i => Hold.along(i, plan.ropes[i].feet / 2))
  (from, to) = (holds[dice.below(holds.size)], holds[dice.below(holds.size)])
  plan.tie(from, to, 1 + dice.below(40)) catch _ { return }
}

// Names each rope by where its anchors are, and not by their letters.
fn by_place(layout: Layout, plan: Rig) -> List<Text> {
  plan.ropes.map(it => {
    ends = [it.from, it.to].map(end => {
      :anchor(index) = end else return end.label()
      place = layout.place_of(layout.anchors[index].seat)
      "({place.x}, {place.y})"
    })

    "{ends.join("–")} {it.feet}"
  })
}

test "through any edits, ropes stay on their anchors or go as the player would take them" (
  seed: u32,
) {
  var layout = copy horns, plan = horns_rig(), dice = random.new(seed)
  for _ in 0..60 {
    random_tie(edit dice, layout, edit plan)
    change = random_edit(edit dice, layout)
    (edited, rerigged) = apply(layout, plan, change) catch _ { continue }
    match change {
      :remove_rock(rock) | :remove_anchor(rock) => {
        for index, anchor in layout.anchors {
          if anchor.seat != :rock(rock) { continue }
          while plan.ropes.find_where(it => it.touches(:anchor(u8(index)))) is some(row) {
            plan.remove(row)
          }
        }

        expect by_place(edited, rerigged) == by_place(layout, plan)
      }
      :move(_, _) => expect rerigged == plan and edited.anchors == layout.anchors
      else => expect by_place(edited, rerigged) == by_place(layout, plan)
    }

    expect rerigged.ropes.sum(it => it.feet) + rerigged.left == edited.supply
    expect edited.level().rig_of(rerigged.ropes) == rerigged
    (layout, plan) = (edited, rerigged)
  }
}

// Moving an anchor can stretch a rope far more than tying one does.
test "whatever the setter makes, the ropes hold her in balance" (seed: u32) {
  var layout = Layout { ..horns, supply: 400 }, dice = random.new(seed)
  var plan = layout.level().rig_of(horns_ropes)
  for _ in 0..dice.below(40) {
    random_tie(edit dice, layout, edit plan)
    (layout, plan) = apply(layout, plan, random_edit(edit dice, layout)) catch _ { continue }
  }

  expect_balance_throughout(layout.level(), plan)
}
