// The picture that the player rigs in. A press on it goes to one of two gestures. Switching between
// Rig and Edit cancels a press, so the gesture that began one also ends it.
import browser
import ../game
import ../gestures/editing
import ../gestures/rigging
import ../picture
import ../pointer

pub view Stage() {
  <div class="stage">
    <canvas aria-hidden="true" on.mount={await picture.paint_scenery(element)}></canvas>
    <canvas
      id="web"
      role="img"
      aria-label="Two peaks, with {game.plan.ropes.size.with_noun("rope", "ropes")} between them"
      class.grabbable={
        if game.is_editing { editing.hovered is not none } else { rigging.hovered is not none }
      }
      on.mount={await picture.paint_action(element)}
      on.pointerdown={if game.is_editing { editing.press(event) } else { rigging.press(event) }}
      on.pointermove={pointer.move(event)}
      on.pointerup={if game.is_editing { editing.release(event) } else { rigging.release(event) }}
      on.pointerleave={pointer.leave()}
      on.pointercancel={pointer.cancel()}
    ></canvas>
  </div>
}
