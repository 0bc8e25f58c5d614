// What it means to pass above or below a flag. Claims use these, and none of them is ever run.
import ./vector { Vector }

// The claims leave out places so far off that their arithmetic could overflow.
pub spec fn is_in_range(place: Vector) -> Bool { place.x.abs() <= 1e6 and place.y.abs() <= 1e6 }

// A stride's ends are measured from the flag's middle, so its cord is where x is 0.
pub spec fn meets_cord(from: Vector, to: Vector) -> Bool {
  from.x <= 0.0 <= to.x or to.x <= 0.0 <= from.x
}

// Twice the area between a stride and the flag. It's negative if the stride runs over the flag.
spec fn area_below(from: Vector, to: Vector) -> F64 {
  area = from.y * to.x - to.y * from.x
  if from.x < to.x { area } else { -area }
}

// A stride that runs through the flag's very middle, give or take rounding, may count as either.
pub spec fn goes_over(from: Vector, to: Vector) -> Bool {
  meets_cord(from, to) and (from.y < 0.0 or to.y < 0.0) and area_below(from, to) <= 1e-9
}

pub spec fn goes_under(from: Vector, to: Vector) -> Bool {
  meets_cord(from, to) and (from.y >= 0.0 or to.y >= 0.0) and area_below(from, to) >= -1e-9
}

// The path starts to the left of the flag and ends to its right, as it does on every level.
pub spec fn goes_past(path: [Vector], flag: Vector) -> Bool {
  path.size > 1
    and (path[0] - flag).x < 0.0 < (path[path.size - 1] - flag).x
    and every place in path { is_in_range(place - flag) }
}

pub spec fn went_over(path: [Vector], flag: Vector) -> Bool {
  any i in 1..path.size { goes_over(path[i - 1] - flag, path[i] - flag) }
}

pub spec fn went_under(path: [Vector], flag: Vector) -> Bool {
  any i in 1..path.size { goes_under(path[i - 1] - flag, path[i] - flag) }
}
