// The ropes, colored by their pull, and the knots between them.
import ../rules/drape
import ../rules/level { Level }
import ../rules/vector { Vector }
import ../rules/web { Web }
import ./color { Color, hex, ink, white }
import ./dot { Dot }
import ./flags
import ./pen { Pen }

// The legend in style.css has these colors too, from 0 lb up to 400.
const scale = [0x5cd6ff, 0x5fe39a, 0xffe45c, 0xff9a3d, 0xff4d5e]
const pounds_per_color = 100.0

pub fn pull_color(pull: F64) -> Color {
  place = min(pull / pounds_per_color, F64(scale.size - 1))
  below = place.floor().to_int_clamped(0, scale.size - 2)
  hex(scale[below]).mix(hex(scale[below + 1]), place - F64(below))
}

expect pull_color(200.0) == hex(0xffe45c) and pull_color(9000.0) == hex(0xff4d5e)

pub fn draw(pen: Pen, level: Level, shown: Web) {
  for span in shown.spans {
    draw_span(pen, drape.curve(span, web.knot_load(level)), span.pull)
  }
}

pub fn knot_dots(level: Level, shown: Web, pixel: F64) -> List<Dot> {
  var dots = List<Dot>()
  for point, hanging_at in shown.points {
    if point is :anchor(_) { continue }
    middle = flags.clear_of_numbers(level.flags, hanging_at, 16.0 * pixel)
    dots.push(Dot { point, middle, radius: 8.5 * pixel })
  }

  dots
}

pub fn draw_knots(pen: Pen, level: Level, shown: Web) {
  for dot in knot_dots(level, shown, pen.pixel) {
    pen.disc(dot.middle, dot.radius, ink.css())
    pen.disc(dot.middle, 7.0 * pen.pixel, white.css())
    pen.text(dot.point.label(), dot.middle, ink.css(), size: 10.0)
  }
}

pub fn draw_halo(pen: Pen, level: Level, shown: Web, rope: Size) {
  for span in shown.spans.filter(span => span.rope == rope) {
    pen.line(drape.curve(span, web.knot_load(level)), white.css(opacity: 0.5), 11.0 * pen.pixel)
  }
}

fn draw_span(pen: Pen, curve: [Vector], pull: F64) {
  if pull == 0.0 {
    pen.line(curve, ink.css(opacity: 0.5), 4.5 * pen.pixel)
    pen.dashes(curve, white.css(opacity: 0.9), 2.0 * pen.pixel, 5.0 * pen.pixel, 6.0 * pen.pixel)
  } else {
    pen.line(curve, ink.css(opacity: 0.75), 6.5 * pen.pixel)
    pen.line(curve, pull_color(pull).css(), 3.6 * pen.pixel)
  }
}
