// A level is a gap between two peaks, with its anchors, flags, wind and supply of rope.
import ./rig { Rig, Rope }
import ./vector { Vector }

// Every level is this many feet across and down.
pub const width = 120.0
pub const height = 75.0

// The wind pushes on a person with this many pounds for each mile an hour, squared.
const drag = 0.025

// An anchor holds up to `limit` pounds.
pub data Anchor { position: Vector, limit: Int }

pub data Rock { outline: List<Vector> }

// The walker starts at the first anchor, and has to reach the second.
pub data Level {
  name: Text = "",
  brief: Text = "",
  hint: Text = "",
  supply: Size,
  par: Int? = none,   // A win on no more rope than this earns a star.
  wind_mph: Int = 0,  // A positive wind blows to the right.
  anchors: List<Anchor>,
  flags: List<Vector> = [],
  rocks: List<Rock> = [],
  sample_rig: List<Rope> = [],  // It gets her across, but within par only if a player set it.
}

pub fn Level.limits(self) -> List<Int> { @anchors.map(anchor => anchor.limit) }

// The wind's push on the walker.
pub fn Level.wind(self) -> Vector { Vector { x: drag * F64(@wind_mph * @wind_mph.abs()) } }

// A rig of these ropes, or an empty one if they don't suit this level.
pub fn Level.rig_of(self, ropes: [Rope]) -> Rig {
  claim result.supply == @supply

  Rig.restore(@supply, @anchors.size, ropes) else Rig(@supply)
}

// A point is inside if a ray from it crosses the outline an odd number of times.
pub fn Rock.contains(self, point: Vector) -> Bool {
  var is_inside = false
  for i, from in @outline {
    to = @outline[(i + 1) % @outline.size]
    if (from.y > point.y) == (to.y > point.y) { continue }
    meeting = from.toward(to, (point.y - from.y) / (to.y - from.y))
    if point.x < meeting.x { is_inside = not is_inside }
  }

  is_inside
}

expect Level { supply: 0, anchors: [], wind_mph: -20 }.wind() == Vector { x: -10.0 }

test "the air under an overhang isn't rock" {
  corners = [(0.0, 0.0), (9.0, 0.0), (3.0, 5.0), (9.0, 10.0), (0.0, 10.0)]
  rock = Rock { outline: corners.map(((x, y)) => Vector { x, y }) }
  expect rock.contains(Vector { x: 2.0, y: 5.0 }) and rock.contains(Vector { x: 6.0, y: 1.0 })
  expect not rock.contains(Vector { x: each(-1.0, 6.0), y: 5.0 })
}
