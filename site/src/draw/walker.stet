// The highliner, who is 6 ft tall.
import ../rules/vector { Vector, xy }
import ../rules/web { Web }
import ./color { hex, ink, white }
import ./pen { Pen }

const skin = hex(0xe8a87c)
const hair = hex(0x3b2020)
const shirt = hex(0xfff4e0)
const leggings = hex(0xe8386d)

// `stride` is the feet that she has walked. `balance` spreads her arms and `climb` raises them to
// hold a steep rope, each from 0 to 1.
pub data Figure {
  feet: Vector,
  stride: F64 = 0.4,
  balance: F64 = 0.0,
  climb: F64 = 0.0,
  is_cheering: Bool = false,
}

// She walks while the rope that holds her is shallow, and climbs where it's steep.
pub fn Figure.on(shown: Web, stride: F64) -> Figure {
  underfoot = shown.spans.filter(span => span.from == shown.walker or span.to == shown.walker)
  steepness =
    underfoot.max_by(span => span.pull).map(span => (span.to - span.from).direction().y.abs())
  climb = (((steepness else 0.0) - 0.75) / 0.2).clamp(0.0, 1.0)
  Figure { feet: shown.walker, stride, balance: 1.0, climb }
}

pub fn draw(pen: Pen, figure: Figure, wind_mph: Int, time: F64) {
  sway = (time * 2.6).sin() * (0.2 + figure.balance * (1.0 - figure.climb))
  hip = figure.feet + xy(sway * -0.1, -3.0)
  shoulders = figure.feet + xy(0.1 + sway * 0.12, -4.6)
  legs = [-1.0, 1.0].map(side => leg(figure, hip, side))
  arms = [-1.0, 1.0].map(side => arm(figure, shoulders, side, sway))
  for limb in legs + arms { pen.line(limb, ink.css(opacity: 0.75), 0.66) }
  pen.line([hip, shoulders], ink.css(opacity: 0.75), 1.15)
  for limb in legs { pen.line(limb, leggings.css(), 0.46) }
  for limb in arms { pen.line(limb, skin.css(), 0.34) }
  pen.disc(hip, 0.47, leggings.css())
  pen.line([hip.toward(shoulders, 0.3), shoulders], shirt.css(), 0.88)
  draw_head(pen, shoulders + xy(0.1, -1.05), wind_mph, time)
}

fn leg(figure: Figure, hip: Vector, side: F64) -> List<Vector> {
  swing = figure.stride * 0.9
  lift = max(0.0, swing.cos() * side) * (0.4 * figure.balance + 0.5 * figure.climb)
  foot = figure.feet + xy(swing.sin() * side * (1.0 - 0.8 * figure.climb), -0.3 - lift)
  [hip, hip.toward(foot, 0.5) + xy(0.1 + 0.2 * figure.balance + lift * 0.8, 0.0), foot]
}

fn arm(figure: Figure, shoulders: Vector, side: F64, sway: F64) -> List<Vector> {
  spread = xy(side * 2.2, -0.7 + side * sway * 0.6)
  raised = xy(side * 0.5, -1.9 + side * figure.stride.sin() * 0.3)
  free = if figure.is_cheering { xy(side * 1.6, -1.8 + sway) } else { xy(side * 0.8, 2.0) }
  hand = free.toward(spread, figure.balance).toward(raised, figure.climb)
  elbow = hand * 0.5 + xy(side * (0.2 + 0.6 * figure.climb), 0.25 * figure.balance)
  [shoulders, shoulders + elbow, shoulders + hand]
}

fn draw_head(pen: Pen, center: Vector, wind_mph: Int, time: F64) {
  tip = xy(-1.3 + F64(wind_mph) / 60.0, 0.7 + (time * 7.0).sin() * 0.12)
  pen.line([center, center + xy(-0.9, -0.3), center + tip], hair.css(), 0.38)
  pen.disc(center, 0.66, hair.css())
  pen.disc(center + xy(0.16, 0.13), 0.46, skin.css())
}
