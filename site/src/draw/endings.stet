// What's seen when an attempt ends. Each `age` is the seconds since it did.
import math { pi, tau }
import ../rules/vector { Vector, xy }
import ./color { Color, gold, green, hex, red, white }
import ./noise { scatter }
import ./pen { Pen }
import ./walker { Figure }

pub const fall_seconds = 3.0
pub const confetti = [gold, green, white, hex(0x5cd6ff), hex(0xff7ab0)]
pub const rubble = [hex(0x2a2d45), hex(0x8a8496), red]

// Throws pieces out from a point, and lets them fall and fade.
pub fn draw_burst(pen: Pen, origin: Vector, colors: [Color], count: Int, age: F64) {
  if age > 2.5 { return }
  for i in 0..count {
    angle = scatter(i, 11) * tau
    flight = xy(angle.cos(), angle.sin() - 0.8) * (3.0 + 13.0 * scatter(i, 12))
    center = origin + flight * (1.0 - (-3.0 * age).exp()) + xy(0.0, 4.0 * age * age)
    spin = xy((age * 9.0 + angle).cos(), (age * 7.0 + angle).sin()) * 0.3
    opacity = min(1.0, 2.5 - age)
    pen.line([center - spin, center + spin], colors[i % colors.size].css(opacity: opacity), 0.45)
  }
}

// She wears a parachute, so a failed anchor costs her only the hike back up.
pub fn draw_fall(pen: Pen, from: Vector, wind_mph: Int, age: F64) {
  opening = ((age - 0.5) * 3.0).clamp(0.0, 1.0)
  drop = 20.0 * min(age, 0.7).powi(2) + 8.0 * max(age - 0.7, 0.0)
  glide = 3.0.copysign(60.0 - from.x) * age
  feet = from + xy(glide, drop)
  if opening > 0.0 {
    draw_canopy(pen, feet - xy(0.0, 5.5), opening, (age * 4.0).sin())
  }

  walker.draw(pen, Figure { feet, balance: 1.0, climb: opening }, wind_mph, age)
}

fn draw_canopy(pen: Pen, harness: Vector, size: F64, swing: F64) {
  hem = harness + xy(swing, -6.0 * size)
  for side in [-4.8, -1.6, 1.6, 4.8] {
    pen.line([harness, hem + xy(side * size, 0.0)], white.css(opacity: 0.7), 0.08)
  }

  for stripe in 0..3 {
    dome = List.filled_by(17, i => {
      angle = F64(i) / 16.0 * pi
      hem + xy(angle.cos() * F64(5 - 2 * stripe), -3.4 * angle.sin()) * size
    })

    pen.shape(dome, if stripe == 1 { white.css() } else { red.css() })
  }
}

pub fn draw_alarm(pen: Pen, anchor: Vector, time: F64) {
  pulse = time.floor_mod(1.2) / 1.2
  pen.glow(anchor, 60.0 * pen.pixel, red, 0.9)
  pen.ring(
    anchor,
    (15.0 + 18.0 * pulse) * pen.pixel,
    red.css(opacity: 1.0 - pulse),
    3.0 * pen.pixel,
  )
}
