// The solid rock that anchors are set in.
import browser
import ../rules/level { Rock }
import ../rules/vector { Vector, xy }
import ./color { Color, ink, white }
import ./noise { crags, scatter }
import ./pen { Pen }

pub fn draw(pen: Pen, rock: Rock, land: Color, light: Color, has_snow: Bool = true) {
  outline = roughen(rock.outline)
  stone = land.mix(ink, 0.55)
  pen.shape(outline, stone.css())
  pen.context.save()
  pen.context.clip()
  draw_facets(pen, stone, light)
  if has_snow { draw_snow(pen, rock, light) }
  pen.line(outline, light.css(opacity: 0.08), 2.6)
  pen.line(outline, light.css(opacity: 0.35), 0.4)
  pen.context.restore()
}

// Chips the edges. The corners stay where they are, since anchors are set in them.
fn roughen(corners: [Vector]) -> List<Vector> {
  var outline = List<Vector>()
  for i, from in corners {
    to = corners[(i + 1) % corners.size]
    pieces = (from.distance_to(to) / 1.6).to_int_clamped(1, 100)
    outline.push(from)
    for piece in 1..pieces {
      chip = xy((scatter(piece, i) - 0.5) * 0.9, (scatter(piece, i + 50) - 0.5) * 0.4)
      outline.push(from.toward(to, F64(piece) / F64(pieces)) + chip)
    }
  }

  outline + [corners[0]]
}

// Covers the picture in tall triangles, of which the clip keeps those on this rock.
fn draw_facets(pen: Pen, stone: Color, light: Color) {
  for column in -1..32 {
    for row in -1..9 {
      (top, bottom) = (facet_corner(column, row), facet_corner(column + 1, row + 1))
      for side, corner in [facet_corner(column + 1, row), facet_corner(column, row + 1)] {
        brightness = scatter(column * 2 + side, row + 20).powi(2) * (0.17 - F64(row) * 0.014)
        pen.shape([top, corner, bottom], stone.mix(light, brightness).css())
      }
    }
  }
}

fn facet_corner(column: Int, row: Int) -> Vector {
  xy(
    (F64(column) + scatter(column, row) * 0.8) * 4.0,
    (F64(row) + scatter(row, column) * 0.8) * 9.0,
  )
}

fn draw_snow(pen: Pen, rock: Rock, light: Color) {
  summit = rock.outline.min_by(corner => corner.y) else return
  depth = 7.5 - summit.y / 7.0

  // A horn's top is out of the picture.
  if depth < 1.0 or summit.y < 0.0 { return }
  var cap: List<Vector> = [summit + xy(10.0, -1.0), summit + xy(-10.0, -1.0)]
  for i in -20..=20 {
    cap.push(summit + xy(F64(i) / 2.0, depth * (1.0 + crags(summit.x + F64(i) / 2.5, 3) * 0.6)))
  }

  pen.shape(cap, light.mix(white, 0.6).css(opacity: 0.85))
}
