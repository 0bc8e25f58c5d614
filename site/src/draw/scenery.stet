// The sky and the far ranges. These never move, so they have a canvas of their own.
import ../rules/level { Level, height, width }
import ../rules/vector { Vector, xy }
import ./color { hex, white }
import ./flags
import ./noise { crags, scatter }
import ./pen { Pen }
import ./rocks

// The levels go through a day, in this order.
table Hour | zenith: Int | sky: Int | horizon: Int | land: Int | sun_x: F64 | sun_y: F64
    | stars: Int {
  dawn      | 0x232a5c | 0x8a5a94 | 0xffb58a | 0x39346b | 40.0 | 43.0 | 50
  morning   | 0x1f4f8f | 0x5c93c4 | 0xe8c6a4 | 0x2c4c78 | 34.0 | 24.0 | 0
  noon      | 0x14549c | 0x3583c2 | 0x96cde4 | 0x1f5470 | 68.0 | 15.0 | 0
  afternoon | 0x1d5670 | 0x569aa0 | 0xdcc88e | 0x27525c | 82.0 | 19.0 | 0
  storm     | 0x1c2433 | 0x4a5a70 | 0xb4b8b0 | 0x2a3848 | 88.0 | 24.0 | 0
  sunset    | 0x3a2458 | 0xb4506a | 0xffb060 | 0x55294f | 78.0 | 44.0 | 0
  dusk      | 0x141a45 | 0x47418a | 0xe08a9c | 0x27265a | 86.0 | 56.0 | 110
  night     | 0x070b22 | 0x1e3468 | 0x5484b4 | 0x182a58 | 72.0 | 16.0 | 260
}

const range_count = 5
const whole_picture = [xy(0.0, 0.0), xy(width, 0.0), xy(width, height), xy(0.0, height)]

pub fn draw(pen: Pen, level: Level, level_index: Size) {
  hour = Hour.all[level_index % Hour.all.size]
  draw_sky(pen, hour)
  for depth in 0..range_count { draw_range(pen, hour, depth, level_index * 40 + depth * 7) }
  is_under_arch =
    level.rocks.any(rock => rock.contains(xy(0.0, 0.0)) and rock.contains(xy(width, 0.0)))
  if not is_under_arch { flags.draw_garland(pen, level) }
  flags.draw_cords(pen, level)
  for rock in level.rocks {
    rocks.draw(pen, rock, hex(hour.land), hex(hour.horizon), has_snow: not is_under_arch)
  }

  mist = hex(hour.sky).mix(hex(hour.horizon), 0.3)
  pen.fade(whole_picture, 60.0, height, [mist.css(opacity: 0.0), mist.css(opacity: 0.25)])
}

fn draw_sky(pen: Pen, hour: Hour) {
  colors = [hour.zenith, hour.sky, hour.horizon].map(code => hex(code).css())
  pen.fade(whole_picture, 0.0, 52.0, colors)
  for i in 0..hour.stars {
    star = xy(scatter(i, 1) * width, scatter(i, 2) * 40.0)
    pen.disc(star, 0.05 + scatter(i, 3) * 0.1, white.css(opacity: 0.8 - star.y / 50.0))
  }

  sun = xy(hour.sun_x, hour.sun_y)
  light = hex(hour.horizon).mix(white, 0.75)
  pen.glow(sun, 34.0, light, if hour == :night { 0.2 } else { 0.5 })
  if hour != :storm { pen.disc(sun, 3.0, light.css()) }
}

// Each range is lower and darker than the one behind it, and fades into haze at its foot.
fn draw_range(pen: Pen, hour: Hour, depth: Int, seed: Int) {
  nearness = F64(depth) / F64(range_count - 1)
  skyline = 46.0 + nearness * 25.0
  var outline: List<Vector> = [xy(width, height), xy(0.0, height)]
  for i in 0..=240 {
    x = F64(i) * width / 240.0
    outline.push(
      xy(x, skyline + crags(x / (13.0 + nearness * 9.0), seed) * (13.0 - nearness * 5.0))
    )
  }

  haze = hex(hour.horizon).mix(hex(hour.sky), 0.45 + nearness * 0.5)
  crest = haze.mix(hex(hour.land), 0.25 + nearness * 0.75)
  pen.fade(outline, skyline - 5.0, skyline + 11.0, [crest.css(), crest.mix(haze, 0.6).css()])
}
