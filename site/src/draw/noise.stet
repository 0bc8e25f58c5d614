// Numbers that look random but never change, so the scenery is the same each time it's drawn.

// A number from 0 to 1.
pub fn scatter(index: Int, seed: Int) -> F64 {
  ((F64(index) * 12.9898 + F64(seed) * 78.233 + 1.0).sin() * 43758.5453).floor_mod(1.0)
}

// A jagged line of heights from about -1 to 1, with a big tooth at each whole number.
pub fn crags(x: F64, seed: Int) -> F64 {
  var total = 0.0
  for octave in 0..5 {
    at = x * 2.1.powi(octave)
    tooth = at.floor().to_int_clamped()
    (left, right) = (scatter(tooth, seed + octave), scatter(tooth + 1, seed + octave))
    total += (left + (right - left) * (at - at.floor()) - 0.5) / 1.9.powi(octave)
  }

  total
}
