// The puzzles, in the order that they're played.
import ./level { Anchor, Level }
import ./terrain { peak }
import ./vector { xy }

pub const all: List<Level> = [first_light()]

fn anchor(x: F64, y: F64, limit: Int) -> Anchor { Anchor { position: xy(x, y), limit } }

fn first_light() -> Level {
  Level {
    name: "First Light",
    supply: 100,
    wind_mph: 8,
    anchors: [anchor(22.0, 31.0, 300), anchor(98.0, 31.0, 300)],
    flags: [xy(60.0, 43.0)],
    rocks: [peak(xy(22.0, 31.0), xy(7.0, 15.0)), peak(xy(98.0, 31.0), xy(113.0, 11.0))],
  }
}
