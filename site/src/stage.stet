// The picture that the player rigs in.
import browser
import ./draw/pen { Pen }
import ./draw/scenery
import ./rules/levels

// The scenery is slow to draw, so it's kept until the canvas changes size.
fn paint_scenery(canvas: HTMLCanvasElement) {
  var painted = 0.0
  loop {
    wanted = F64(canvas.client_width) * window.device_pixel_ratio
    if wanted != painted and Pen.fresh(canvas) is some(pen) { scenery.draw(pen, levels.all[0], 0) }
    painted = wanted
    _ = await Window.next_frame()
  }
}

pub view Stage() {
  <div class="stage">
    <canvas aria-hidden="true" on.mount={await paint_scenery(element)}></canvas>
  </div>
}
