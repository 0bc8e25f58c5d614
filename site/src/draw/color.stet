// Red, green and blue, each from 0 to 255.
pub data Color { r: F64, g: F64, b: F64 }
Color is vector

pub fn hex(code: Int) -> Color {
  Color { r: F64(code >> 16), g: F64((code >> 8) & 0xff), b: F64(code & 0xff) }
}

pub const ink = hex(0x141729)
pub const white = hex(0xffffff)
pub const gold = hex(0xffd166)
pub const red = hex(0xff4d5e)
pub const green = hex(0x5fe39a)

pub fn Color.mix(self, other: Color, share: F64) -> Color { self + (other - self) * share }

pub fn Color.css(self, opacity: F64 = 1.0) -> Text {
  "rgb({@r.to_fixed(0)} {@g.to_fixed(0)} {@b.to_fixed(0)} / {opacity.to_fixed(2)})"
}

expect hex(0x204060).mix(white, 0.2).css(opacity: 0.5) == "rgb(77 102 128 / 0.50)"
