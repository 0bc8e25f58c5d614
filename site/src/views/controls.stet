// The row of controls below the picture.
import icons { Icon }
import ../game
import ../walk
import ./icon_button { IconButton }

pub view Controls() {
  <div class="controls">
    <button class="primary go" disabled={walk.forecast is none} on.click={walk.toggle()}>
      if walk.phase == :walking {
        <Icon name={icons.square}/>
        "Stop"
      } else {
        <Icon name={icons.footprints}/>
        "Send her across"
      }
    </button>
    <label for="weight">"Try her weight"</label>
    <input
      id="weight"
      type="range"
      min="0"
      max={walk.route_feet}
      value={walk.step}
      disabled={walk.forecast is none}
      on.input={walk.try_weight_at(value)}
    />
    <span class="distance">"{walk.step} of {walk.route_feet} ft"</span>
    <div class="history">
      <IconButton
        icon={icons.undo_2}
        label="Undo"
        disabled={not game.history.can_undo()}
        on.click={game.undo_change()}
      />
      <IconButton
        icon={icons.redo_2}
        label="Redo"
        disabled={not game.history.can_redo()}
        on.click={game.redo_change()}
      />
      <IconButton
        icon={icons.eraser}
        label="Take it all down"
        disabled={game.plan.ropes.is_empty()}
        on.click={game.replace_ropes([])}
      />
    </div>
  </div>
}
