// An attempt is one walk along a rig. It's worked out whole, a foot at a time, and the page only
// plays it back.
import ./level { Level }
import ./passing {
  goes_over, goes_past, goes_under, is_in_range, meets_cord, went_over, went_under,
}
import ./rig { Rig }
import ./route { Spot }
import ./vector { Vector }
import ./verdict { Step, Verdict }
import ./web { Web }

// She touches a flag that's within an arm's length of her shoulders.
pub const arm_feet = 2.5
const shoulder_feet = 4.5

// This close to either end, she can steady herself against the rock without harm.
const ledge_feet = 8.0

// `steps` covers the whole route, even if the verdict stops her sooner.
pub data Attempt { steps: List<Step>, verdict: Verdict }

pub fn Attempt.last_step(self) -> read Step { @steps[@verdict.last] }

pub fn shoulders(feet: Vector) -> Vector { feet - Vector { y: shoulder_feet } }

// The picture draws this with a straight line from each step to the next.
pub fn Attempt.shoulder_path(self) -> List<Vector> {
  @steps.map(step => shoulders(step.web.walker))
}

// Whether the path of her shoulders runs over a flag's middle. If it passes straight over or under
// more than once, the nearest pass decides, and the earlier of two that are equally near.
pub fn Attempt.passes_above(self, flag: Vector) -> Bool {
  claim if goes_past(@shoulder_path(), flag) {
    if result { went_over(@shoulder_path(), flag) } else { went_under(@shoulder_path(), flag) }
  }

  path = @shoulder_path()
  var passes = List<F64>()
  for i in 1..path.size {
    // She can't get to the flag's right without a pass.
    invariant if goes_past(path, flag) and passes.is_empty() { (path[i - 1] - flag).x < 0.0 }
    invariant if goes_past(path, flag) {
      every depth in passes {
        if depth < 0.0 { went_over(path, flag) } else { went_under(path, flag) }
      }
    }

    if depth_of_pass(path[i - 1] - flag, path[i] - flag) is some(depth) { passes.push(depth) }
  }

  passes.min_by(depth => depth.abs()) is some(nearest) and nearest < 0.0
}

// How far straight under a flag a stride passes, where its ends are measured from the flag. It's
// negative if the stride goes over, and none if it stays to one side.
fn depth_of_pass(from: Vector, to: Vector) -> F64? {
  claim if is_in_range(from) and is_in_range(to) {
    match result {
      some(depth) => if depth < 0.0 { goes_over(from, to) } else { goes_under(from, to) }
      none => not meets_cord(from, to)
    }
  }

  if min(from.x, to.x) > 0.0 or max(from.x, to.x) < 0.0 { return none }

  // The depth is kept between the stride's ends. So rounding can't carry it to a side that she
  // wasn't on, and a climb along the flag's cord counts where it comes nearest.
  depth = if from.x == to.x { 0.0 } else { (from.y * to.x - to.y * from.x) / (to.x - from.x) }
  depth.clamp(min(from.y, to.y), max(from.y, to.y))
}

// Returns none if no rope leads across.
pub fn Attempt.of(level: Level, rig: Rig) -> Attempt? {
  claim (result is none) == (route.shortest(rig) is none)

  // Every spot on her route is judged, in order, against the level's own limits and all its flags.
  claim if result is some(attempt) and route.shortest(rig) is some(way) {
    attempt.steps.map(step => step.spot) == route.spots(way)
      and attempt.verdict == verdict.judge(level.limits(), level.flags.size, attempt.steps)
  }

  legs = try route.shortest(rig)
  var steps = List<Step>(), settled = web.hang(level, rig)
  for spot in route.spots(legs) {
    settled = web.hang(level, rig, stance: spot.stance(rig), near: settled)
    steps.push(measure(level, spot, settled))
  }

  Attempt { verdict: verdict.judge(level.limits(), level.flags.size, steps), steps }
}

fn measure(level: Level, spot: Spot, web: Web) -> Step {
  var flags = List<Int>()
  for index, flag in level.flags {
    if shoulders(web.walker).distance_to(flag) <= arm_feet { flags.push(index) }
  }

  Step { spot, web, hits_rock: hits_rock(level, web.walker), flags }
}

fn hits_rock(level: Level, feet: Vector) -> Bool {
  if level.anchors[..2].any(end => end.position.distance_to(feet) <= ledge_feet) { return false }
  level.rocks.any(rock => rock.contains(feet) or rock.contains(shoulders(feet)))
}
