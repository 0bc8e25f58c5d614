// The puzzles, in the order that they're played.
import ./level { Anchor, Level }
import ./rig { Feet, Point, Rope }
import ./terrain { arch, needle, peak }
import ./vector { xy }

pub const all: List<Level> = [
  first_light(), rotten_ledge(), the_needle(), hold_down(), gale(), sky_bridge(), switchback(),
  night_web(),
]

// The anchors and knots of the sample rigs.
const a = Point.anchor(0)
const b = Point.anchor(1)
const c = Point.anchor(2)
const d = Point.anchor(3)
const e = Point.anchor(4)
const one = Point.knot(1)
const two = Point.knot(2)

fn anchor(x: F64, y: F64, limit: Int) -> Anchor { Anchor { position: xy(x, y), limit } }
fn rope(from: Point, to: Point, feet: Feet) -> Rope { Rope { from, to, feet } }

fn first_light() -> Level {
  Level {
    name: "First Light",
    brief: "String one line across, slack enough that her weight lowers her to the flag.",
    hint: "A tight line pulls far harder than she weighs. Let it out a few feet.",
    supply: 100,
    par: 81,
    wind_mph: 8,
    anchors: [anchor(22.0, 31.0, 300), anchor(98.0, 31.0, 300)],
    flags: [xy(60.0, 43.0)],
    rocks: [peak(xy(22.0, 31.0), xy(7.0, 15.0)), peak(xy(98.0, 31.0), xy(113.0, 11.0))],
    sample_rig: [rope(a, b, 83)],
  }
}

fn rotten_ledge() -> Level {
  Level {
    name: "Rotten Ledge",
    brief: "These flags call for a tight line, but A can barely hold her weight.",
    hint: "Tie C to the line a few steps out from A. Shorten C's rope until it takes the "
      + "strain, and A's piece can go slack.",
    supply: 120,
    par: 102,
    wind_mph: 10,
    anchors: [anchor(24.0, 33.0, 160), anchor(98.0, 33.0, 400), anchor(11.0, 13.0, 400)],
    flags: [xy(46.0, 35.0), xy(77.0, 37.0)],
    rocks: [peak(xy(24.0, 33.0), xy(11.0, 13.0)), peak(xy(98.0, 33.0), xy(113.0, 19.0))],
    sample_rig: [rope(a, one, 5), rope(one, b, 72), rope(c, one, 26)],
  }
}

fn the_needle() -> Level {
  Level {
    name: "The Needle",
    brief: "Two low flags, with a spire in between. She has to go down, up and down again.",
    hint: "Hang the middle of a long line from C, so that it makes two swags.",
    supply: 135,
    par: 115,
    wind_mph: -12,
    anchors: [anchor(20.0, 38.0, 220), anchor(100.0, 38.0, 220), anchor(60.0, 9.0, 220)],
    flags: [xy(35.0, 46.0), xy(84.0, 48.0)],
    rocks: [
      arch([
        xy(14.0, 9.0), xy(34.0, 5.0), xy(55.0, 6.0), xy(60.0, 9.0), xy(66.0, 6.0), xy(88.0, 5.0),
        xy(106.0, 10.0),
      ]),
      peak(xy(20.0, 38.0), xy(4.0, 16.0)),
      peak(xy(100.0, 38.0), xy(116.0, 16.0)),
      needle(xy(58.0, 44.0)),
    ],
    sample_rig: [rope(a, one, 44), rope(one, b, 49), rope(c, one, 25)],
  }
}

fn hold_down() -> Level {
  Level {
    name: "Hold-Down",
    brief: "A plain line sags into a bowl. These flags make a V.",
    hint: "Ropes can pull downward too. Tie the middle of the line to C.",
    supply: 120,
    par: 106,
    wind_mph: 14,
    anchors: [anchor(20.0, 27.0, 330), anchor(100.0, 27.0, 330), anchor(64.0, 62.0, 240)],
    flags: [xy(34.0, 37.0), xy(62.0, 49.0), xy(88.0, 37.0)],
    rocks: [
      peak(xy(20.0, 27.0), xy(6.0, 12.0)), peak(xy(100.0, 27.0), xy(114.0, 14.0)),
      needle(xy(64.0, 62.0)),
    ],
    sample_rig: [rope(a, one, 50), rope(one, b, 45), rope(c, one, 12)],
  }
}

fn gale() -> Level {
  Level {
    name: "Gale",
    brief: "Keep her high for two flags, then drop her to the third. The wind will swing her.",
    hint: "Tie C about two thirds of the way along, and leave plenty of slack between that "
      + "knot and B.",
    supply: 145,
    par: 127,
    wind_mph: 45,
    anchors: [
      anchor(20.0, 22.0, 250), anchor(96.0, 50.0, 200), anchor(109.0, 14.0, 220),
      anchor(7.0, 9.0, 200),
    ],
    flags: [xy(48.0, 32.0), xy(76.0, 31.0), xy(89.0, 52.0)],
    rocks: [peak(xy(20.0, 22.0), xy(7.0, 9.0)), peak(xy(96.0, 50.0), xy(109.0, 14.0))],
    sample_rig: [rope(a, one, 58), rope(one, b, 34), rope(c, one, 38)],
  }
}

fn sky_bridge() -> Level {
  Level {
    name: "Sky Bridge",
    brief: "The way over the spire is higher than either ledge.",
    hint: "Lift two knots, one toward each summit, and let her climb up to the span "
      + "between them.",
    supply: 175,
    par: 156,
    wind_mph: -15,
    anchors: [
      anchor(24.0, 46.0, 170), anchor(96.0, 46.0, 170), anchor(12.0, 9.0, 260),
      anchor(108.0, 9.0, 260),
    ],
    flags: [xy(31.0, 44.0), xy(60.0, 30.0), xy(89.0, 44.0)],
    rocks: [
      peak(xy(24.0, 46.0), xy(12.0, 9.0)), peak(xy(96.0, 46.0), xy(108.0, 9.0)),
      needle(xy(60.0, 42.0)),
    ],
    sample_rig: [
      rope(a, one, 24),
      rope(one, two, 42),
      rope(two, b, 24),
      rope(c, one, 34),
      rope(d, two, 34),
    ],
  }
}

fn switchback() -> Level {
  Level {
    name: "Switchback",
    brief: "Over one spire, then straight down toward the next.",
    hint: "Lift one knot toward C, and hold a second down to D. Not every anchor has to be used.",
    supply: 150,
    par: 130,
    wind_mph: 18,
    anchors: [
      anchor(20.0, 40.0, 200), anchor(100.0, 36.0, 280), anchor(38.0, 10.0, 350),
      anchor(78.0, 66.0, 280), anchor(84.0, 11.0, 250),
    ],
    flags: [xy(42.0, 25.0), xy(59.0, 42.0), xy(77.0, 53.0)],
    rocks: [
      arch([
        xy(12.0, 9.0), xy(30.0, 6.0), xy(38.0, 10.0), xy(44.0, 6.0), xy(62.0, 4.0), xy(78.0, 7.0),
        xy(84.0, 11.0), xy(90.0, 7.0), xy(108.0, 10.0),
      ]),
      peak(xy(20.0, 40.0), xy(4.0, 16.0)),
      peak(xy(100.0, 36.0), xy(116.0, 16.0)),
      needle(xy(43.0, 40.0)),
      needle(xy(78.0, 66.0)),
    ],
    sample_rig: [
      rope(a, one, 28),
      rope(one, two, 44),
      rope(two, b, 31),
      rope(c, one, 17),
      rope(d, two, 11),
    ],
  }
}

fn night_web() -> Level {
  Level {
    name: "Night Web",
    brief: "Neither C nor E can hold her alone. Make the anchors share.",
    hint: "Hang each of two knots from a pair of anchors. D is strong enough to help on "
      + "both sides.",
    supply: 240,
    par: 213,
    wind_mph: -22,
    anchors: [
      anchor(18.0, 50.0, 170), anchor(102.0, 40.0, 170), anchor(30.0, 12.0, 135),
      anchor(58.0, 8.0, 220), anchor(88.0, 11.0, 135), anchor(60.0, 67.0, 200),
    ],
    flags: [xy(26.0, 46.0), xy(38.0, 32.0), xy(58.0, 47.0), xy(79.0, 27.0)],
    rocks: [
      arch([
        xy(10.0, 10.0), xy(23.0, 8.0), xy(30.0, 12.0), xy(36.0, 7.0), xy(52.0, 5.0), xy(58.0, 8.0),
        xy(64.0, 5.0), xy(82.0, 7.0), xy(88.0, 11.0), xy(94.0, 7.0), xy(109.0, 10.0),
      ]),
      peak(xy(18.0, 50.0), xy(3.0, 18.0)),
      peak(xy(102.0, 40.0), xy(117.0, 16.0)),
      needle(xy(37.0, 50.0)),
      needle(xy(60.0, 67.0)),
      needle(xy(84.0, 47.0)),
    ],
    sample_rig: [
      rope(a, one, 33),
      rope(one, two, 59),
      rope(two, b, 29),
      rope(c, one, 20),
      rope(d, one, 28),
      rope(d, two, 28),
      rope(e, two, 17),
    ],
  }
}
