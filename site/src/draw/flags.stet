// The flags hang from a garland across the top of the picture, and show the wind.
import ../rules/level { Level, height, width }
import ../rules/vector { Vector, xy }
import ./color { gold, green, hex, ink, white }
import ./noise { scatter }
import ./pen { Pen }

const garland_colors = [0x6fa8ff, 0xf4f1e8, 0xff6b6b, 0x62d690, 0xffd75e]
const cloth_pixels = 8.5

fn garland_at(x: F64) -> Vector { xy(x, 0.5 + 14.0 * (x / width) * (1.0 - x / width)) }

pub fn draw_garland(pen: Pen, level: Level) {
  pen.line(List.filled_by(41, i => garland_at(F64(i) * 3.0)), white.css(opacity: 0.4), 0.1)
  lean = xy(F64(level.wind_mph) / 50.0, 1.3)
  for i in 0..60 {
    (left, right) = (garland_at(F64(i) * 2.0), garland_at(F64(i) * 2.0 + 1.2))
    tone = hex(garland_colors[i % garland_colors.size])
    pen.shape([left, right, right + lean, left + lean], tone.css(opacity: 0.55))
  }
}

pub fn draw_cords(pen: Pen, level: Level) {
  for flag in level.flags {
    pen.line([garland_at(flag.x), flag], white.css(opacity: 0.28), 0.09)
  }
}

// These go behind the ropes, whose colors they would otherwise tint.
pub fn draw_glows(pen: Pen, level: Level, in_reach: [Bool], touched: [Bool]) {
  for index, flag in level.flags {
    tone = if touched[index] { green } else { gold }
    if in_reach[index] { pen.glow(flag, 6.5 * cloth_pixels * pen.pixel, tone, 0.8) }
  }
}

// A flag lights up once her route passes it, and turns green when she has touched it.
pub fn draw(pen: Pen, level: Level, in_reach: [Bool], touched: [Bool], time: F64) {
  for index, flag in level.flags {
    tone = if touched[index] { green } else if in_reach[index] { gold } else { white }
    size = pen.pixel * cloth_pixels

    // The cloth is held along its top, so its tails move the most.
    corners = [
      xy(-1.2, -1.5), xy(1.2, -1.5), xy(1.2, 0.2), xy(1.2, 2.2), xy(0.0, 1.2), xy(-1.2, 2.2),
      xy(-1.2, 0.2), xy(-1.2, -1.5),
    ]
    cloth = corners.map(corner => {
      flutter = F64(level.wind_mph) / 45.0 + 0.3 * (time * 5.0 - corner.y + F64(index)).sin()
      flag + (corner + xy(flutter * ((corner.y + 1.5) / 3.7).powi(2), 0.0)) * size
    })

    pen.line(cloth, ink.css(opacity: 0.8), 3.0 * pen.pixel)
    pen.shape(cloth, tone.css())
    pen.text(if touched[index] { "✓" } else { "{index + 1}" }, number_on(flag), ink.css())
  }
}

fn number_on(flag: Vector) -> Vector { flag - xy(0.0, 0.2) }

// Moves a mark straight away from the nearest flag's number, until it's `room` feet from them all.
pub fn clear_of_numbers(flags: [Vector], take mark: Vector, room: F64) -> Vector {
  numbers = flags.map(number_on)
  nearest = numbers.min_by(number => number.distance_to(mark)) else return mark
  away = if mark == nearest { xy(0.0, -1.0) } else { (mark - nearest).direction() }
  while numbers.any(number => number.distance_to(mark) < room) { mark += away * 0.05 }
  mark
}

test "a mark moves off every number, and otherwise stays where it is" {
  flags = [xy(10.0, 10.2), xy(13.0, 10.2)]
  expect clear_of_numbers(flags, xy(10.0, 12.5), 2.0) == xy(10.0, 12.5)
  expect clear_of_numbers(flags, xy(11.0, 10.0), 2.0).distance_to(xy(15.0, 10.0)) < 0.1
  expect clear_of_numbers(flags, xy(10.0, 10.0), 2.0).distance_to(xy(10.0, 8.0)) < 0.1
}

pub fn draw_wind(pen: Pen, level: Level, time: F64) {
  speed = F64(level.wind_mph) * 0.8
  for i in 0..8 + level.wind_mph.abs() / 2 {
    x = (scatter(i, 5) * 160.0 + time * speed * (0.7 + scatter(i, 6))).floor_mod(160.0) - 20.0
    streak = List.filled_by(6, j => {
      along = x + F64(j) * (0.7 + speed.abs() / 25.0)
      xy(along, scatter(i, 7) * height + (along / 7.0 + F64(i)).sin() * 0.6)
    })

    pen.line(streak, white.css(opacity: 0.14), 0.14)
  }
}
