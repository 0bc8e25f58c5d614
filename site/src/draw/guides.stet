// Marks that help with rigging, and aren't part of the scene.
import ../rules/attempt { Attempt, arm_feet }
import ../rules/layout { Place }
import ../rules/level { Level }
import ../rules/vector { Vector, xy }
import ./color { red, white }
import ./pen { Pen }

pub fn draw_hold(pen: Pen, position: Vector) {
  pen.disc(position, 17.0 * pen.pixel, white.css(opacity: 0.15))
  pen.ring(position, 17.0 * pen.pixel, white.css(), 1.5 * pen.pixel)
}

pub fn draw_new_rope(pen: Pen, from: Vector, to: Vector, feet: Int, left: Int) {
  tone = if feet > left { red } else { white }
  pen.line([from, to], tone.css(), 2.5 * pen.pixel)
  label = if feet > left { "{feet} ft, with only {left} left" } else { "{feet} ft" }
  pen.tag(label, from.toward(to, 0.5) - xy(0.0, 18.0 * pen.pixel), tone)
}

pub fn draw_move(pen: Pen, from: Place, to: Place) {
  pen.dashes([from.vector(), to.vector()], white.css(opacity: 0.7), 2.0 * pen.pixel, 0.1, 1.0)
  draw_hold(pen, to.vector())
  pen.tag("{to.x} across, {to.y} down", to.vector() - xy(0.0, 34.0 * pen.pixel), white)
}

// Acts out the first drag, over and over.
pub fn draw_invitation(pen: Pen, level: Level, time: F64) {
  (from, to) = (level.anchors[0].position, level.anchors[1].position)
  share = min((time + 2.0).floor_mod(3.0) / 2.0, 1.0)
  hand = from.toward(to, share * share * (3.0 - 2.0 * share))
  pen.dashes([from, hand], white.css(opacity: 0.7), 2.0 * pen.pixel, 0.1, 1.0)
  draw_hold(pen, hand)
  pen.tag("Drag from A to B to tie a rope", from.toward(to, 0.5) - xy(0.0, 34.0 * pen.pixel), white)
}

// The band is what she can reach from each step. A flag whose middle is inside it gets touched.
pub fn draw_reach(pen: Pen, attempt: Attempt) {
  path = attempt.shoulder_path()
  pen.discs(path, arm_feet, white.css(opacity: 0.15))
  pen.dashes(path, white.css(opacity: 0.6), 1.6 * pen.pixel, 0.01, 1.1)
  for step in attempt.steps.filter(step => step.hits_rock) {
    pen.disc(step.web.walker, 3.0 * pen.pixel, red.css())
  }
}
