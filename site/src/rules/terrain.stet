// The shapes of rock that levels are built from.
import ./level { Rock, height, width }
import ./vector { Vector, xy }

// Rock runs on a little past the edges of the picture.
const margin = 6.0
const floor = height + margin

// A peak with a ledge that juts out to `tip`. It's undercut, so that she can hang below the tip.
pub fn peak(tip: Vector, summit: Vector) -> Rock {
  if tip.x > width / 2.0 {
    return Rock { outline: peak(mirror(tip), mirror(summit)).outline.map(mirror) }
  }

  underside = [
    xy(0.0, 0.0), xy(-1.5, 1.8), xy(-6.0, 4.0), xy(-9.0, 9.0), xy(-9.5, 15.0), xy(-7.0, 20.0),
  ]
  rest = [
    xy(tip.x - 7.5, (tip.y + 20.0 + floor) / 2.0),
    xy(tip.x - 1.0, floor),
    xy(-margin, floor),
    xy(-margin, summit.y + 17.0),
    summit + xy(-6.5, 7.5),
    summit + xy(-4.0, 6.0),
    summit,
    summit + xy(2.2, 5.0),
    summit.toward(tip - xy(9.0, 0.0), 0.6) + xy(0.4, 0.0),
    tip + xy(-9.0, -2.5),
    tip + xy(-7.0, 0.0),
  ]
  Rock { outline: underside.map(corner => tip + corner) + rest }
}

fn mirror(point: Vector) -> Vector { xy(width - point.x, point.y) }

// A spire that rises from the valley.
pub fn needle(top: Vector) -> Rock {
  drop = floor - top.y
  corners = [
    xy(0.0, 0.0), xy(1.8, 1.5), xy(2.6, drop * 0.3), xy(4.6, drop * 0.42), xy(8.0, drop),
    xy(-8.5, drop), xy(-5.5, drop * 0.6), xy(-3.4, drop * 0.5), xy(-2.0, 2.5),
  ]
  Rock { outline: corners.map(corner => top + corner) }
}

// A spire that's upside down, and hangs from overhead.
pub fn horn(tip: Vector) -> Rock { Rock { outline: needle(upend(tip)).outline.map(upend) } }

fn upend(point: Vector) -> Vector { xy(point.x, height - point.y) }

// A bridge of rock overhead, whose underside runs from left to right through these points.
pub fn arch(underside: [Vector]) -> Rock {
  ends = [
    xy(width + margin, 30.0),
    xy(width + margin, -margin),
    xy(-margin, -margin),
    xy(-margin, 30.0),
  ]
  Rock { outline: underside + ends }
}
