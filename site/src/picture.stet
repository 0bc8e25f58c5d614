// Paints the state of the game on two canvases: the scenery, and all that moves in front of it.
import browser
import ./draw/anchors
import ./draw/flags
import ./draw/guides
import ./draw/pen { Pen }
import ./draw/ropes
import ./draw/scenery
import ./draw/walker { Figure }
import ./game
import ./pointer
import ./rules/aim
import ./rules/vector { xy }
import ./rules/web { Web }
import ./walk

// The scenery is slow to draw, so it's kept until the level or the canvas's size changes.
pub fn paint_scenery(canvas: HTMLCanvasElement) {
  var painted = (game.level_index, 0.0)
  loop {
    wanted = (game.level_index, F64(canvas.client_width) * window.device_pixel_ratio)
    if wanted != painted and Pen.fresh(canvas) is some(pen) {
      scenery.draw(pen, game.level, game.level_index)
    }

    painted = wanted
    _ = await Window.next_frame()
  }
}

pub fn paint_action(canvas: HTMLCanvasElement) {
  loop {
    now = await Window.next_frame()
    if Pen.fresh(canvas) is some(pen) { draw_frame(pen, now / 1000.0) }
  }
}

fn draw_frame(pen: Pen, time: F64) {
  flags.draw_wind(pen, game.level, time)
  if walk.phase != :walking and walk.forecast is some(forecast) { guides.draw_reach(pen, forecast) }
  flags.draw(pen, game.level, walk.in_reach, walk.touched, time)
  shown = walk.web_in_stride()
  if walk.phase != :walking { draw_selection(pen, shown) }
  ropes.draw(pen, game.level, shown)
  draw_pointer(pen, time)
  anchors.draw(pen, game.level, walk.shown.loads)
  draw_walker(pen, shown, time)
}

fn draw_walker(pen: Pen, shown: Web, time: F64) {
  (start, finish) = (game.level.anchors[0].position, game.level.anchors[1].position)
  figure = if walk.step == 0 and walk.phase != :walking {
    Figure { feet: start - xy(3.5, 0.0) }
  } else if walk.step == walk.route_feet {
    Figure { feet: finish + xy(3.5, 0.0) }
  } else {
    Figure.on(shown, walk.feet)
  }

  walker.draw(pen, figure, game.level.wind_mph, time)
}

fn draw_selection(pen: Pen, shown: Web) {
  match game.selection else return {
    :rope(index) => ropes.draw_halo(pen, game.level, shown, index)
    :knot(knot) => if shown.points.get(knot) is some(position) { guides.draw_hold(pen, position) }
  }
}

fn draw_pointer(pen: Pen, time: F64) {
  if pointer.hovered is some(grip) { guides.draw_hold(pen, grip.position) }
  if pointer.new_rope() is some((from, to)) {
    guides.draw_new_rope(pen, from, to, aim.feet_between(from, to), game.plan.left)
  } else if game.level_index == 0 and game.plan.ropes.is_empty() {
    guides.draw_invitation(pen, game.level, time)
  }
}
