// The curve that a span of rope makes: straight if it's taut, and a parabola if it's slack.
import ./vector { Vector }
import ./web { Span }

const pieces = 32

// `downward` is the way that weight and wind together carry loose rope.
pub fn curve(span: Span, downward: Vector) -> List<Vector> {
  if span.pull > 0.0 { return parabola(span, Vector {}) }

  // A deeper sag makes a longer curve, so halving finds the one that's as long as the rope.
  var shallow = 0.0, deep = span.length
  for _ in 0..12 {
    sag = (shallow + deep) / 2.0
    is_short = length(parabola(span, downward.direction() * sag)) < span.length
    if is_short { shallow = sag } else { deep = sag }
  }

  parabola(span, downward.direction() * shallow)
}

fn parabola(span: Span, sag: Vector) -> List<Vector> {
  List.filled_by(pieces + 1, i => {
    share = F64(i) / F64(pieces)
    span.from.toward(span.to, share) + sag * (4.0 * share * (1.0 - share))
  })
}

fn length(points: [Vector]) -> F64 {
  var total = 0.0
  for i in 1..points.size { total += points[i - 1].distance_to(points[i]) }
  total
}

// The point that's this share of the way along a curve.
pub fn point_along(points: [Vector], share: F64) -> Vector {
  var remaining = length(points) * share
  for i in 1..points.size {
    piece = points[i - 1].distance_to(points[i])
    if remaining < piece { return points[i - 1].toward(points[i], remaining / piece) }
    remaining -= piece
  }

  points[points.size - 1]
}

test "a slack rope is drawn at its true length" {
  to = Vector { x: each(0.0, 30.0), y: each(0.0, -20.0) }
  span = Span { rope: 0, from: Vector {}, to, length: each(37.0, 90.0), pull: 0.0 }
  expect length(curve(span, Vector { x: 1.0, y: 4.0 })).is_near(span.length, 0.2)
}
