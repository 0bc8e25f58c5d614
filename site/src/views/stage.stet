// The picture that the player rigs in.
import browser
import ../game
import ../picture
import ../pointer

pub view Stage() {
  <div class="stage">
    <canvas aria-hidden="true" on.mount={await picture.paint_scenery(element)}></canvas>
    <canvas
      id="web"
      role="img"
      aria-label="Two peaks, with {game.plan.ropes.size.with_noun("rope", "ropes")} between them"
      class.grabbable={pointer.hovered is not none or pointer.hovered_handle is not none}
      on.mount={await picture.paint_action(element)}
      on.pointerdown={pointer.press(event)}
      on.pointermove={pointer.move(event)}
      on.pointerup={pointer.release(event)}
      on.pointerleave={pointer.leave()}
      on.pointercancel={pointer.cancel()}
    ></canvas>
  </div>
}
