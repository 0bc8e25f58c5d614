// Paints the state of the game on two canvases: the scenery, and all that moves in front of it.
import browser
import ./draw/anchors
import ./draw/dot { Dot }
import ./draw/endings
import ./draw/flags
import ./draw/guides
import ./draw/pen { Pen }
import ./draw/ropes
import ./draw/scenery
import ./draw/sway { Sway }
import ./draw/walker { Figure }
import ./game
import ./gestures/editing
import ./gestures/rigging
import ./rules/aim
import ./rules/rig { Point }
import ./rules/vector { Vector, xy }
import ./rules/web { Web }
import ./walk

// The scenery is slow to draw, so it's kept until the level or the canvas's size changes.
pub fn paint_scenery(canvas: HTMLCanvasElement) {
  var painted = (game.level, 0.0)
  loop {
    wanted = (game.level, F64(canvas.client_width) * window.device_pixel_ratio)
    if wanted != painted and Pen.fresh(canvas) is some(pen) {
      scenery.draw(pen, game.level, game.level_index else 0)
    }

    painted = wanted
    _ = await Window.next_frame()
  }
}

var motion = Sway(walk.shown)

// The seconds since the attempt ended.
var ending_age = 0.0

// The web in the latest frame, which may be swinging or falling.
var last_drawn: Web? = none

// The anchor or knot that's seen at this place, where `pixel` is the pen's. A knot that's on the
// move is found where it's drawn, or else where it will be once it rests.
pub fn point_at(place: Vector, pixel: F64) -> Point? {
  dot.pointed_at(dots_of(@last_drawn else walk.shown, pixel), place)
    else dot.pointed_at(dots_of(walk.shown, pixel), place)
}

fn dots_of(shown: Web, pixel: F64) -> List<Dot> {
  anchors.dots(game.level, pixel) + ropes.knot_dots(game.level, shown, pixel)
}

pub fn paint_action(canvas: HTMLCanvasElement) {
  stillness = window.match_media("(prefers-reduced-motion: reduce)")
  var ended_at = 0.0
  loop {
    time = (await Window.next_frame()) / 1000.0
    if walk.phase != :ended { ended_at = time }
    @ending_age = if stillness.matches { F64.infinity() } else { time - ended_at }
    target = walk.web_in_stride()
    if walk.phase != :rigging or stillness.matches { @motion = Sway(target) }
    shown = @motion.follow(target, time)
    pen = Pen.fresh(canvas) else continue
    draw_frame(pen, shown, if stillness.matches { 0.0 } else { time })
  }
}

fn draw_frame(pen: Pen, shown: Web, time: F64) {
  flags.draw_wind(pen, game.level, time)
  if walk.phase != :walking and walk.forecast is some(forecast) { guides.draw_reach(pen, forecast) }
  draw_ending(pen, time)
  flags.draw_glows(pen, game.level, walk.in_reach, walk.touched)
  if walk.outcome is some(:overloaded(anchor)) and @ending_age < endings.fall_seconds {
    draw_collapse(pen, anchor, time)
    return
  }

  if walk.phase == :rigging { draw_selection(pen, shown) }
  draw_web(pen, shown, time)
  if game.is_editing { draw_editing(pen) } else { draw_rigging(pen, time) }
  anchors.draw(pen, game.level, walk.shown.loads)
  draw_walker(pen, shown, time)
}

// The flags hang in front of the ropes, so that their numbers can be read.
fn draw_web(pen: Pen, shown: Web, time: F64) {
  @last_drawn = shown
  ropes.draw(pen, game.level, shown)
  flags.draw(pen, game.level, walk.in_reach, walk.touched, time)
  ropes.draw_knots(pen, game.level, shown)
}

// The anchor tears out, and then the picture goes back to that moment for the player to study.
fn draw_collapse(pen: Pen, anchor: Size, time: F64) {
  var fallen = walk.wreck else return

  // A rope that's falling is slack.
  for edit span in fallen.spans { span.pull = 0.0 }
  share = min(@ending_age / 1.4, 1.0)
  draw_web(pen, sway.between(walk.shown, fallen, share * share * (3.0 - 2.0 * share)), time)
  anchors.draw(pen, game.level, walk.shown.loads)
  endings.draw_burst(pen, game.level.anchors[anchor].position, endings.rubble, 24, @ending_age)
  if walk.step == 0 {
    draw_walker(pen, walk.shown, time)
  } else {
    endings.draw_fall(pen, walk.shown.walker, game.level.wind_mph, @ending_age)
  }
}

fn draw_ending(pen: Pen, time: F64) {
  match walk.outcome else return {
    :crossed =>
      endings.draw_burst(pen, walk.shown.walker + xy(3.5, -6.0), endings.confetti, 70, @ending_age)
    :overloaded(anchor) => endings.draw_alarm(pen, game.level.anchors[anchor].position, time)
    :hit_rock | :sank => endings.draw_alarm(pen, walk.shown.walker, time)
    :missed_flags => {
      for index, flag in game.level.flags {
        if not walk.touched[index] { endings.draw_alarm(pen, flag, time) }
      }
    }
  }
}

fn draw_walker(pen: Pen, shown: Web, time: F64) {
  (start, finish) = (game.level.anchors[0].position, game.level.anchors[1].position)
  figure = if walk.step == 0 and walk.phase != :walking {
    Figure { feet: start - xy(3.5, 0.0) }
  } else if walk.step == walk.route_feet {
    Figure { feet: finish + xy(3.5, 0.0), is_cheering: walk.outcome == :crossed }
  } else {
    Figure.on(shown, walk.feet)
  }

  walker.draw(pen, figure, game.level.wind_mph, time)
}

fn draw_selection(pen: Pen, shown: Web) {
  match game.selection else return {
    :rope(index) => ropes.draw_halo(pen, game.level, shown, index)
    :knot(knot) => if shown.points.get(knot) is some(position) { guides.draw_hold(pen, position) }
  }
}

fn draw_editing(pen: Pen) {
  for handle in editing.handles { guides.draw_hold(pen, handle.place.vector()) }
  if editing.carried() is some((from, to)) { guides.draw_move(pen, from.place, to.place) }
}

fn draw_rigging(pen: Pen, time: F64) {
  if rigging.hovered is some(grip) { guides.draw_hold(pen, grip.position) }
  if rigging.new_rope() is some((from, to)) {
    guides.draw_new_rope(pen, from, to, aim.feet_between(from, to), game.plan.left)
  } else if game.level_index == 0 and game.plan.ropes.is_empty() {
    guides.draw_invitation(pen, game.level, time)
  }
}
