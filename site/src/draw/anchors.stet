// Each anchor is a dial, which fills as its load nears its limit.
import ../rules/level { Level, width }
import ../rules/report
import ../rules/vector { xy }
import ./color { gold, green, ink, red, white }
import ./dot { Dot }
import ./pen { Pen }

const dial_pixels = 13.0

pub fn dots(level: Level, pixel: F64) -> List<Dot> {
  List.filled_by(level.anchors.size, index => Dot {
    point: :anchor(u8(index)),
    middle: level.anchors[index].position,
    radius: dial_pixels * pixel,
  })
}

pub fn draw(pen: Pen, level: Level, loads: [Int]) {
  for index, anchor in level.anchors {
    (center, load) = (anchor.position, loads[index])
    share = F64(load) / F64(anchor.limit)
    tone = if load > anchor.limit { red } else if share > 0.8 { gold } else { green }
    pen.disc(center, dial_pixels * pen.pixel, ink.css())
    pen.ring(center, 10.5 * pen.pixel, white.css(opacity: 0.4), 3.0 * pen.pixel)
    if load > 0 {
      pen.ring(center, 10.5 * pen.pixel, tone.css(), 3.0 * pen.pixel, share: share)
    }

    pen.text(report.anchor_name(index), center, white.css())

    // The figures go on the rock's side of the anchor, clear of the ropes.
    outward = (center.x - width / 2.0).sign()
    offset = if index < 2 {
      xy(54.0 * outward, 22.0)
    } else {
      // A setter may have hung a flag there, and then they go on the other side.
      usual = xy(0.0, 27.0.copysign(center.y - 40.0))
      hides_flag = level.flags.any(flag => {
        gap = (flag - center) / pen.pixel - usual
        gap.x.abs() < 55.0 and gap.y.abs() < 18.0
      })

      if hides_flag { usual * -1.0 } else { usual }
    }

    figures = "{load.with_commas()} / {report.pounds(anchor.limit)}"
    pen.tag(figures, center + offset * pen.pixel, if tone == green { white } else { tone })
  }
}
