// What a player sets in a crossing of their own, and the limits that it has to keep to.
import json { Json }
import ./flaw { Flaw }
import ./level { Anchor, Level, Rock }
import ./terrain
import ./vector { Vector, xy }

pub const max_rocks = 6
pub const max_flags = 6

// Whole feet across and down.
pub data Place is Json { x: Int, y: Int }

pub fn at(x: Int, y: Int) -> Place { Place { x, y } }
pub fn Place.vector(self) -> Vector { xy(F64(@x), F64(@y)) }

pub type Shape = spire | horn
pub Shape is Json

pub data Crag is Json { shape: Shape, tip: Place }

// What an anchor is set in: one of the two peaks, or the tip of one of the layout's rocks.
pub type Seat = start | finish | rock(Size)
pub Seat is Json

pub data Bolt is Json { seat: Seat, limit: Int }

// The anchors are in the order of their letters. The flags are in the order that they were added,
// so that one keeps its index while it's moved past another.
pub data Layout is Json {
  supply: Int,
  wind_mph: Int,
  start: Place,
  finish: Place,
  rocks: List<Crag>,
  anchors: List<Bolt>,
  flags: List<Place>,
}

pub const first_light = Layout {
  supply: 100,
  wind_mph: 8,
  start: at(22, 31),
  finish: at(98, 31),
  rocks: [],
  anchors: [Bolt { seat: :start, limit: 300 }, Bolt { seat: :finish, limit: 300 }],
  flags: [at(60, 43)],
}

pub fn Layout.has(self, seat: Seat) -> Bool {
  if seat is :rock(index) { index < @rocks.size } else { true }
}

pub fn Layout.place_of(self, seat: Seat) -> Place {
  require @has(seat)

  match seat {
    :start => @start
    :finish => @finish
    :rock(index) => @rocks[index].tip
  }
}

pub fn Layout.anchor_on(self, rock: Size) -> Size? {
  @anchors.find_where(anchor => anchor.seat == :rock(rock))
}

// The distance from A to B, rounded up.
pub fn Layout.gap_feet(self) -> Int {
  (across, down) = (@finish.x - @start.x, @finish.y - @start.y)
  (across * across + down * down - 1).isqrt() + 1
}

fn Place.is_well_inside(self) -> Bool { 5 <= @x <= 115 and 5 <= @y <= 70 }

fn Place.is_close_to(self, other: Place) -> Bool {
  (across, down) = (other.x - @x, other.y - @y)
  across * across + down * down < 25
}

// The picture is 120 ft by 75.
spec fn feet_inside(place: Place) -> Int {
  min(min(place.x, 120 - place.x), min(place.y, 75 - place.y))
}

spec fn are_apart(one: Place, other: Place) -> Bool {
  (other.x - one.x) * (other.x - one.x) + (other.y - one.y) * (other.y - one.y) >= 5 * 5
}

spec fn has_sound_anchors(layout: Layout) -> Bool {
  layout.anchors.get(0)?.seat == Seat.start
    and layout.anchors.get(1)?.seat == Seat.finish
    and (every anchor in layout.anchors { layout.has(anchor.seat) })
    and every index, anchor in layout.anchors {
      every earlier in 0..index {
        are_apart(layout.place_of(layout.anchors[earlier].seat), layout.place_of(anchor.seat))
      }
    }
}

pub spec fn is_within_limits(layout: Layout) -> Bool {
  50 <= layout.supply <= 400
    and -50 <= layout.wind_mph <= 50
    and 15 <= layout.start.x <= 40
    and 80 <= layout.finish.x <= 105
    and 20 <= layout.start.y <= 60
    and 20 <= layout.finish.y <= 60
    and layout.rocks.size <= 6
    and 1 <= layout.flags.size <= 6
    and (every anchor in layout.anchors { 50 <= anchor.limit <= 1000 })
    and (every rock in layout.rocks { feet_inside(rock.tip) >= 5 })
    and (every flag in layout.flags { feet_inside(flag) >= 5 })
    and (every flag in layout.flags { layout.start.x < flag.x < layout.finish.x })
    and has_sound_anchors(layout)
}

// Fails with a limit that the layout breaks, if there is one.
pub fn Layout.check(self) {
  claim succeeds == is_within_limits(self)

  if not (50 <= @supply <= 400) { fail Flaw.supply }
  if not (-50 <= @wind_mph <= 50) { fail Flaw.wind }
  if not @anchors.all(anchor => 50 <= anchor.limit <= 1000) { fail Flaw.limit }
  if not (15 <= @start.x <= 40 and 20 <= @start.y <= 60) { fail Flaw.start }
  if not (80 <= @finish.x <= 105 and 20 <= @finish.y <= 60) { fail Flaw.finish }
  if @rocks.size > max_rocks { fail Flaw.rock_count }
  if not (1 <= @flags.size <= max_flags) { fail Flaw.flag_count }
  if not @rocks.all(rock => rock.tip.is_well_inside()) { fail Flaw.near_edge }
  if not @flags.all(flag => @start.x < flag.x < @finish.x) { fail Flaw.stray_flag }
  if not @flags.all(flag => flag.is_well_inside()) { fail Flaw.near_edge }
  @check_anchors()
}

fn Layout.check_anchors(self) {
  claim succeeds == has_sound_anchors(self)

  has_ends = @anchors.size >= 2 and @anchors[0].seat == :start and @anchors[1].seat == :finish
  if not has_ends or not @anchors.all(anchor => @has(anchor.seat)) { fail Flaw.loose_anchor }
  for index, anchor in @anchors {
    place = @place_of(anchor.seat)
    if @anchors[..index].any(earlier => @place_of(earlier.seat).is_close_to(place)) {
      fail Flaw.close_anchors
    }
  }
}

// The flags' indexes in the order of their numbers: from left to right, and then downward.
pub fn Layout.flag_order(self) -> List<Size> {
  indexes: List<Size> = List.filled_by(@flags.size, index => index)
  indexes.sorted_by(index => (@flags[index].x, @flags[index].y))
}

fn Crag.rock(self) -> Rock {
  match @shape {
    :spire => terrain.needle(@tip.vector())
    :horn => terrain.horn(@tip.vector())
  }
}

// The level that's played on a layout that has passed its check.
pub fn Layout.level(self) -> Level {
  // Each summit is where First Light's is, measured from its anchor.
  (left, right) = (@start.vector(), @finish.vector())
  peaks = [
    terrain.peak(left, left + xy(-15.0, -16.0)),
    terrain.peak(right, right + xy(15.0, -20.0)),
  ]
  Level {
    supply: @supply,
    wind_mph: @wind_mph,
    anchors: @anchors.map(it => Anchor { position: @place_of(it.seat).vector(), limit: it.limit }),
    flags: @flag_order().map(index => @flags[index].vector()),
    rocks: peaks + @rocks.map(crag => crag.rock()),
  }
}
